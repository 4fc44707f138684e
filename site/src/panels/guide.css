.guide { width: min(680px, 100vw - 20px); max-width: none; font-size: 0.95rem; line-height: 1.45; }
header { display: flex; align-items: center; justify-content: start; gap: 12px; margin-bottom: 10px; --portrait-size: 48px; }
h2 { font-size: 1.5rem; outline: none; }
h3 { margin: 14px 0 4px; font-size: 1.1rem; }
ol { margin: 0 0 6px; padding-left: 1.3em; }
li { margin: 2px 0; }
svg { max-width: 100%; }
text { fill: var(--muted-foreground); font-size: 8.5px; }
.favor { color: var(--favor); }
.friend { color: var(--friend); }
.kin { color: var(--kin); }

@media (forced-colors: active) {
  svg { --muted-foreground: CanvasText; --portion: CanvasText; }
  svg :global(.divider) { stroke: CanvasText; }
}
