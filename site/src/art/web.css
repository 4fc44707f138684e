.web { display: block; width: 100%; max-width: 380px; margin: 0 auto; }

.thread { transition: opacity 0.2s; animation: appear 1.2s backwards; }
.thread.faded { opacity: 0.16; }
.line { stroke-linecap: round; transition: stroke 1s, stroke-width 1s; }
.groomed .line { stroke: var(--groomed); stroke-width: 1.4; stroke-dasharray: 0.5 4; }
.owes .line, .is_owed .line { stroke: var(--favor); stroke-width: 1.4; }
.arrow { fill: var(--favor); }
.friend .line { stroke: var(--friend); stroke-width: calc(1.5px + 1.7px * var(--repaid, 1)); }
.kin .line { stroke: var(--kin); stroke-width: 4; }

.knot text { fill: var(--foreground); font: 600 14px var(--font-heading); text-anchor: middle; }
.seal { fill: var(--kin); stroke: var(--card); stroke-width: 2; }
.tick { fill: none; stroke: #0c2b26; stroke-width: 2; stroke-linecap: round; stroke-linejoin: round; }

.legend {
  display: flex; flex-wrap: wrap; justify-content: center; gap: 2px 10px; list-style: none; margin: 4px 0 0; padding: 0;
  font-size: 0.78rem; color: var(--muted-foreground);
}
.legend li { display: flex; align-items: center; gap: 4px; margin: 0; }

@keyframes appear { from { opacity: 0; } }

/* A high-contrast theme chooses the background, so the threads differ by pattern and not by color. */
@media (forced-colors: active) {
  .web, .legend { --foreground: CanvasText; --groomed: CanvasText; --favor: CanvasText; --friend: CanvasText; }
  .groomed .line { stroke-width: 2; }
  .kin .line { stroke: CanvasText; stroke-linecap: butt; stroke-dasharray: 7 2; }
  .thread.faded { opacity: 0.55; }
}
