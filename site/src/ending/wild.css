.wild { padding: 0; overflow: hidden; }
svg { display: block; width: 100%; user-select: none; -webkit-user-select: none; }
.account { display: grid; gap: 4px; padding: 12px 18px 16px; font-size: 0.92rem; }
h3 { font-size: 1.25rem; }
.ending { color: var(--kin); font-weight: 600; }
.ending.sad { color: #ff97a6; }

.settler { cursor: pointer; outline: none; }
.settler rect { fill: transparent; stroke: transparent; stroke-width: 2; }
.settler:hover rect { fill: #ffffff0f; }
.settler[aria-pressed="true"] rect { fill: #ff6b8118; stroke: #ff6b8160; }
.settler:focus-visible rect { stroke: var(--foreground); }
.settler text { fill: var(--foreground); font: 600 18px var(--font-heading); text-anchor: middle; }
