.report { display: grid; grid-template-columns: repeat(2, minmax(0, 1fr)); gap: 12px; }
.report > header { grid-column: 1 / -1; display: grid; grid-template-columns: 1fr auto; align-items: center; gap: 4px 20px; padding-block: 18px; }
h2 { grid-column: 1 / -1; font-size: 2rem; line-height: 1.15; color: var(--friend); outline: none; }
.summary { grid-column: 1 / -1; margin-bottom: 10px; }
.again { display: flex; flex-wrap: wrap; gap: 8px; }
.again button { min-height: 44px; padding-inline: 18px; }

.share { grid-column: 1 / -1; display: flex; flex-wrap: wrap; align-items: baseline; gap: 4px 10px; margin-top: 10px; font-size: 0.9rem; }
.share span { color: var(--muted-foreground); }
.share code { padding: 4px 10px; border-radius: 8px; background: var(--muted); overflow-wrap: anywhere; user-select: all; }

.honors { display: flex; flex-wrap: wrap; gap: 8px; list-style: none; margin: 0; padding: 0; }
.honors li {
  display: flex; align-items: center; gap: 10px; margin: 0; padding: 8px 16px 8px 12px; border-radius: 14px;
  background: var(--muted); color: var(--muted-foreground); font-size: 0.88rem; line-height: 1.3;
}
.honors :global(svg) { width: 28px; height: 28px; }
.honors .won { background: #ffcb7420; color: var(--foreground); }
.won :global(svg) { color: var(--friend); fill: var(--friend); animation: award 0.7s 0.3s backwards; }

@keyframes award { from { scale: 0; rotate: -120deg; } 70% { scale: 1.3; } }

@media (max-width: 820px) {
  .report, .report > header { grid-template-columns: minmax(0, 1fr); }
  .honors li, .again button { flex: 1 1 220px; }
  .again { margin-top: 10px; }
}

@media (forced-colors: active) {
  .won { --friend: CanvasText; }
}
