.bat { cursor: pointer; outline: none; transition: translate 0.5s cubic-bezier(0.3, 0.9, 0.4, 1); }
.bat.movable { cursor: grab; }
.bat.carried { cursor: grabbing; transition: none; filter: drop-shadow(0 8px 10px #000a); }

/* A press on the strip between the two reaches goes to the perch behind. */
.reach { fill: transparent; }
.spot { fill: transparent; stroke: transparent; stroke-width: 2; pointer-events: none; transition: fill 0.2s; }
@media (hover: hover) { .bat:hover .spot { fill: #ffffff0f; } }
.bat:focus-visible .spot { stroke: var(--foreground); }
.bat[aria-pressed="true"]:not(.carried) .spot { fill: #ffcb7420; stroke: var(--friend); }
.bat.target .spot { fill: #ffcb7420; stroke: var(--friend); stroke-dasharray: 6 5; }
.bat.target { opacity: 0.55; }

.name { fill: var(--foreground); font: 600 18px var(--font-heading); text-anchor: middle; }
