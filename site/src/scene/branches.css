.perch, .gap { transition: translate 0.5s cubic-bezier(0.3, 0.9, 0.4, 1); }
.perch.carried { transition: none; }
.movable { cursor: grab; }
.grip { fill: transparent; }
.rope { stroke: #a88d68; stroke-width: 2.5; stroke-dasharray: 7 1.5; }
.rungs { stroke: #b98a58; stroke-width: 20; stroke-dasharray: 5 13; }
.lashing { fill: none; stroke: var(--friend); stroke-width: 2.5; stroke-linecap: round; }

/* Each perch is of its own wood. */
.perch { --wood: #7d563a; --grain: #a57852; }
.perch[data-perch="1"] { --wood: #b9a88c; --grain: #6f624e; }
.perch[data-perch="2"] { --wood: #64733f; --grain: #97a866; }
.wood { fill: none; stroke: var(--wood); stroke-width: 12; stroke-linecap: round; }
.movable:hover .wood { stroke: color-mix(in srgb, var(--wood) 82%, white); }
.grain { stroke: var(--grain); stroke-width: 1.5; stroke-linecap: round; }

.gap { cursor: pointer; outline: none; }
.gap circle { fill: var(--secondary); stroke: #6b5f94; stroke-width: 1.5; }
.gap path { fill: none; stroke: var(--foreground); stroke-width: 2; stroke-linecap: round; stroke-linejoin: round; }
.gap.closed circle { fill: #6b4a2c; stroke: var(--friend); }
.gap circle.mark { fill: none; stroke: var(--advice); stroke-width: 3.5; stroke-dasharray: 9 5; }
.gap:hover circle, .gap:focus-visible circle { stroke: var(--foreground); stroke-width: 3; }
