.fig { --night: #16302f; --far: #1d4038; --wall: #3a281f; --seam: #57402f; }
.well { --night: #1b2447; --far: #222e58; --wall: #3c4160; --seam: #8ea6de; }

.night { fill: var(--night); }
.far { fill: var(--far); }
.wall { fill: var(--wall); }
.seams { fill: none; stroke: var(--seam); stroke-width: 2; stroke-linecap: round; }
.bar { fill: none; stroke: #7d563a; stroke-width: 12; stroke-linecap: round; }
.leaf { fill: #4c8f5c; stroke: #26543a; }
.water { fill: #35508f; }
.firefly { fill: #f4f59a; animation: glow 3s calc(var(--turn) * -0.7s) ease-in-out infinite; }

@keyframes glow { 50% { opacity: 0.1; translate: 3px -5px; } }
