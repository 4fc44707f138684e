.desk > header { display: flex; justify-content: space-between; align-items: center; gap: 16px; margin-bottom: 12px; min-height: 44px; }
.desk button { flex: none; font-weight: 600; min-height: 44px; padding-inline: 18px; }
.news p { grid-area: 1 / 1; }
.covered { visibility: hidden; }
.news { display: grid; color: var(--muted-foreground); font-size: 0.92rem; line-height: 1.35; }

/* On a phone the heading goes above the roost. The button stays in reach, however far the roost has been scrolled. */
@media (max-width: 640px) {
  .desk { display: contents; }
  .desk > header { order: -1; margin: 0 0 -6px; padding: 0 4px; min-height: 4.6em; align-items: start; }
  .news { font-size: 0.88rem; line-height: 1.25; }
  .desk button { position: fixed; z-index: 2; inset: auto 10px 10px; box-shadow: 0 0 10px 6px var(--background); }
}
