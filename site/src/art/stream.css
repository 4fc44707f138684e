.stream { pointer-events: none; animation: appear 0.6s both; }
.bed, .current { fill: none; stroke: var(--portion); stroke-linecap: round; }
.bed { stroke: #2a1230; stroke-width: 9; opacity: 0.55; }
.current { stroke-width: 5.5; stroke-dasharray: 0 11; animation: run 0.6s linear 20; }
.arrow, .portion { fill: var(--portion); }
rect { fill: #2a1230; stroke: var(--portion); stroke-width: 1.5; }

.foreseen .bed { opacity: 0; }
.foreseen .current { stroke-width: 2; stroke-dasharray: 5 6; animation: none; opacity: 0.8; }
.foreseen rect { stroke: none; }

@keyframes run { to { stroke-dashoffset: -11; } }
@keyframes appear { from { opacity: 0; } }
