.masthead { display: flex; flex-wrap: wrap; align-items: center; justify-content: space-between; gap: 4px 18px; margin-bottom: 10px; }
hgroup { display: grid; gap: 0 12px; }
h1 { font-size: 1.65rem; }
.season { margin: 0; color: var(--friend); font-size: 0.9rem; font-weight: 600; line-height: 1.15; }
.tools { display: flex; gap: 2px; }
.feed { display: flex; align-items: center; gap: 8px; font-size: 0.9rem; }

.calendar { display: grid; grid-template-columns: repeat(12, 1fr); gap: 2px; }
.calendar button {
  display: grid; justify-items: center; min-width: 0; min-height: 0; padding: 2px 3px; border-radius: 9px;
  font-size: 0.7rem; line-height: 1.1; color: var(--muted-foreground); opacity: 1;
}
.calendar svg { width: 26px; max-width: 100%; height: 26px; }
.calendar [aria-disabled="true"] { cursor: default; }
.calendar [aria-disabled="true"]:not([aria-current="true"]) svg { opacity: 0.5; }
.calendar [aria-disabled="false"]:hover { background: var(--muted); }
.calendar [aria-current="true"] { background: var(--accent); color: var(--friend); box-shadow: inset 0 0 0 1px #ffcb7470; }

.journal h2 { margin-bottom: 12px; outline: none; }

@media (max-width: 1050px) {
  .calendar { order: 1; flex: 1 0 100%; }
}

/* On a phone, every line that's saved here goes to the roost. */
@media (max-width: 640px) {
  .masthead { gap: 0 8px; margin-bottom: 4px; }
  hgroup { display: flex; flex: 1 0 100%; flex-wrap: wrap; align-items: baseline; justify-content: space-between; }
  h1 { font-size: 1.3rem; }
  .feed, .tools { margin-top: -6px; }
}

/* The moons have no sky behind them here, so they take a high-contrast theme's own colors. */
@media (forced-colors: active) {
  .calendar [aria-disabled="true"]:not([aria-current="true"]) svg { opacity: 1; }
  .calendar button[aria-current="true"] {
    forced-color-adjust: none; background: ButtonFace; color: ButtonText; box-shadow: inset 0 0 0 2px Highlight;
  }
  .calendar :global(:is(.moon, .bolt)) { fill: ButtonText; }
  .calendar :global(.moon-shadow) { fill: none; stroke: ButtonText; stroke-width: 0.8; }
  .calendar :global(.cloud) { fill: ButtonFace; stroke: ButtonText; stroke-width: 1.4; }
}
