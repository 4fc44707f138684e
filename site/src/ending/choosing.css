.choosing { display: grid; grid-template-columns: repeat(2, minmax(0, 1fr)); gap: 12px; }
.choosing > header { grid-column: 1 / -1; display: flex; flex-wrap: wrap; align-items: center; justify-content: space-between; gap: 10px 20px; }
.choosing > header div { flex: 1 1 420px; display: grid; gap: 4px; }
h2 { font-size: 1.6rem; outline: none; }
.primary { min-height: 44px; padding-inline: 22px; font-weight: 600; }
.verdict { color: var(--friend); font-weight: 600; }

.site { display: grid; grid-template: auto 1fr / minmax(0, 3fr) minmax(0, 2fr); gap: 10px 4px; }
.site > header { grid-column: 1 / -1; display: flex; align-items: baseline; justify-content: space-between; }
.site h3 { font-size: 1.3rem; }
.room { color: var(--muted-foreground); font-size: 0.9rem; }
.room.overfull { color: #ff97a6; font-weight: 600; }
.ring { align-self: center; }

.members :global(ul) { min-height: 100%; }
.member { display: flex; flex: 1; align-items: center; gap: 10px; min-width: 0; font-size: 0.88rem; line-height: 1.3; --portrait-size: 44px; }
.member > div { flex: 1; }
.member b { font: 600 1.05rem var(--font-heading); }
.standing { color: var(--kin); }
.at-risk .standing { color: #ff97a6; }

@media (max-width: 1050px) {
  .choosing { grid-template-columns: minmax(0, 1fr); }
}

@media (max-width: 640px) {
  .site { grid-template-columns: minmax(0, 1fr); }
  .ring { display: none; }
}
