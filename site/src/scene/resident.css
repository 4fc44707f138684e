.bat { cursor: pointer; outline: none; transition: translate 0.5s cubic-bezier(0.3, 0.9, 0.4, 1); }
.bat.movable { cursor: grab; }
.bat.carried { cursor: grabbing; transition: none; filter: drop-shadow(0 8px 10px #000a); }

/* A press on the strip between the two reaches goes to the perch behind. */
.reach { fill: transparent; }
.spot { fill: transparent; stroke: transparent; stroke-width: 2; pointer-events: none; transition: fill 0.2s; }
@media (hover: hover) { .bat:hover .spot { fill: #ffffff0f; } }
.bat.advised .spot { fill: #8fd0ff20; stroke: var(--advice); stroke-width: 3; stroke-dasharray: 9 5; }
.bat:focus-visible .spot { stroke: var(--foreground); }
.bat[aria-pressed="true"]:not(.carried) .spot { fill: #ffcb7420; stroke: var(--friend); }
.bat.target .spot { fill: #ffcb7420; stroke: var(--friend); stroke-dasharray: 6 5; }
.bat.target { opacity: 0.55; }

.name { fill: var(--foreground); font: 600 18px var(--font-heading); text-anchor: middle; }
.note { fill: var(--kin); font-size: 14px; text-anchor: middle; }
.patient.away { opacity: 0.4; }

.plea { pointer-events: none; animation: land 0.5s 1.2s backwards; }
.plea rect { fill: #b3213f; stroke: #fff1d6; stroke-width: 1.5; }
.plea text { fill: #fff; font-size: 14px; font-weight: 700; text-anchor: middle; }

.relation { pointer-events: none; --tone: var(--accent); --ink: var(--foreground); }
.relation rect { fill: var(--tone); }
.relation text { fill: var(--ink); font-size: 13px; font-weight: 600; text-anchor: middle; }
.relation.kin { --tone: var(--kin); --ink: #14101f; }
.relation.friend { --tone: var(--friend); --ink: #14101f; }
.relation.owes { --tone: var(--favor); --ink: #14101f; }
.relation.is_owed { --ink: var(--favor); }
.relation.stranger { --tone: transparent; --ink: var(--groomed); }

.flight, .landing { --delay: calc(var(--turn) * 70ms); }
.flight { pointer-events: none; animation: fly-home 1s var(--delay) ease-in both; opacity: 0; }
.landing { animation: land 0.5s calc(var(--delay) + 0.9s) ease-out both; }

@keyframes fly-home {
  from { opacity: 0; transform: translate(var(--from-x), var(--from-y)) scale(0.05); }
  15% { opacity: 1; }
  70% { transform: translate(0, 110px) scale(0.7); }
  92% { opacity: 1; }
  to { opacity: 0; transform: translate(0, 100px) scale(0.7) rotate(180deg); }
}

@keyframes land {
  from { opacity: 0; rotate: -16deg; }
  25% { opacity: 1; }
  60% { rotate: 7deg; }
}
