.perch, .gap { transition: translate 0.5s cubic-bezier(0.3, 0.9, 0.4, 1); }
.perch.carried { transition: none; }
.movable { cursor: grab; }
.grip { fill: transparent; }
.rope { stroke: #a88d68; stroke-width: 2.5; stroke-dasharray: 7 1.5; }
.rungs { stroke: #b98a58; stroke-width: 20; stroke-dasharray: 5 13; }
.wood { fill: none; stroke: #7d563a; stroke-width: 12; stroke-linecap: round; }
.movable:hover .wood { stroke: #96694a; }
.grain { stroke: #a57852; stroke-width: 1.5; stroke-linecap: round; }

.gap { cursor: pointer; outline: none; }
.gap circle { fill: var(--secondary); stroke: #6b5f94; stroke-width: 1.5; }
.gap path { fill: none; stroke: var(--foreground); stroke-width: 2; stroke-linecap: round; stroke-linejoin: round; }
.gap.closed circle { fill: #6b4a2c; stroke: var(--friend); }
.gap circle.mark { fill: none; stroke: var(--advice); stroke-width: 3.5; stroke-dasharray: 9 5; }
.gap:hover circle, .gap:focus-visible circle { stroke: var(--foreground); stroke-width: 3; }
