.stream, .gift-badge { pointer-events: none; animation: appear 0.6s both; --tone: color-mix(in srgb, var(--wing) 70%, white); }
.bed, .current { fill: none; stroke: var(--tone); stroke-linecap: round; }
.bed { stroke: #1b1228; stroke-width: 7; opacity: 0.7; }
.current { stroke-width: 5; stroke-dasharray: 0 11; animation: run 0.6s linear 20; }
.arrow { fill: var(--tone); stroke: #1b1228; }
.portion { fill: var(--portion); }
rect { fill: #1b1228; stroke: var(--tone); stroke-width: 1.8; }
text { fill: var(--foreground); font-size: 12px; font-weight: 600; text-anchor: middle; }

.foreseen .bed { stroke-width: 5; }
.foreseen .current { stroke-width: 2.5; stroke-dasharray: 7 5; animation: none; }

@keyframes run { to { stroke-dashoffset: -11; } }
@keyframes appear { from { opacity: 0; } }
