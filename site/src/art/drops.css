.drop { fill: #ffffff1c; stroke: transparent; stroke-width: 1.4; transition: fill 0.7s, stroke 0.7s; }
.drop.full { fill: var(--portion); }
.drop.needed { fill: #14101f80; stroke: #fff1d6; }
.divider { stroke: #ffffff70; stroke-width: 1; }
.drops { flex: none; vertical-align: -3px; }

@media (forced-colors: active) {
  .drops { --portion: CanvasText; }
  .drops .drop { stroke: CanvasText; }
}
