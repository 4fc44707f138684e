.choosing { display: grid; grid-template-columns: minmax(0, 1fr) 350px minmax(0, 1fr); gap: 12px; outline: none; }
.choosing > header { grid-column: 1 / -1; display: flex; flex-wrap: wrap; align-items: center; justify-content: space-between; gap: 10px 20px; }
.summary { flex: 1 1 420px; display: grid; gap: 4px; }
h2 { font-size: 1.6rem; outline: none; }
.primary { min-height: 44px; padding-inline: 22px; font-weight: 600; }
.outlook { display: flex; flex-wrap: wrap; align-items: center; gap: 4px 12px; min-height: 34px; }
.verdict { color: var(--friend); font-weight: 600; }

.site { display: grid; grid-template-rows: auto 1fr; gap: 10px; min-height: 440px; }
.site > header { display: flex; align-items: baseline; justify-content: space-between; }
.site h3 { font-size: 1.3rem; }
.room { color: var(--muted-foreground); font-size: 0.9rem; }
.room.overfull { color: #ff97a6; font-weight: 600; }
.ring { grid-area: 2 / 2; display: grid; align-content: center; gap: 8px; margin: 0; }
figcaption { color: var(--muted-foreground); font-size: 0.85rem; text-align: center; }

.members :global(ul) { min-height: 100%; }
.member { display: flex; flex: 1; align-items: center; gap: 10px; min-width: 0; min-height: 56px; font-size: 0.88rem; line-height: 1.3; --portrait-size: 44px; }
.member > div { flex: 1; }
.member b { font: 600 1.05rem var(--font-heading); }
.standing { color: var(--kin); }
.at-risk .standing { color: #ff97a6; }

@media (max-width: 1050px) {
  .choosing { grid-template-columns: repeat(2, minmax(0, 1fr)); }
  .ring { grid-area: auto / 1 / auto / -1; }
}

@media (max-width: 760px) {
  .choosing { grid-template-columns: minmax(0, 1fr); }

  /* This sends "Release them" to the left, so that a second tap can't land on the question's yes. */
  .summary { flex-basis: 100%; }
  .site { min-height: 140px; }
  .member { gap: 6px; --portrait-size: 36px; }
}

@media (max-width: 360px) {
  .primary { padding-inline: 14px; }
}

@media (forced-colors: active) {
  .members :global(li > button) { color: ButtonText; opacity: 1; }
}
