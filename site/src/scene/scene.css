.scene { position: relative; border-radius: 18px; overflow: hidden; user-select: none; -webkit-user-select: none; }
#roost { position: relative; display: block; width: 100%; }

.perch, .bat { transition: translate 0.5s cubic-bezier(0.3, 0.9, 0.4, 1); }
.beam { fill: #4a3328; }
.rope { stroke: #a88d68; stroke-width: 2.5; stroke-dasharray: 7 1.5; }
.wood { fill: none; stroke: #7d563a; stroke-width: 12; stroke-linecap: round; }
.grain { stroke: #a57852; stroke-width: 1.5; stroke-linecap: round; }

.name { fill: var(--foreground); font: 600 18px var(--font-heading); text-anchor: middle; }
