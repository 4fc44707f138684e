.trust { display: flex; flex-direction: column; gap: 10px; }
.trust > header { display: flex; justify-content: space-between; align-items: baseline; }
.friendships { color: var(--friend); font-size: 0.9rem; }

.detail { display: grid; gap: 8px; align-content: start; min-height: 235px; padding-top: 12px; border-top: 1px solid var(--border); font-size: 0.9rem; line-height: 1.4; }
.detail h3 { font-size: 1.1rem; }
strong { color: var(--friend); font-weight: 600; }

.meter { display: flex; gap: 4px; }
.meter span { flex: 1; height: 7px; border-radius: 4px; background: var(--accent); transition: background 1s; }
.meter .lit { background: var(--kin); }

.profile { display: flex; gap: 12px; align-items: center; --portrait-size: 60px; }
dl { display: grid; gap: 3px; margin: 0; }
dl div { display: grid; grid-template-columns: 6.8em 1fr; gap: 6px; }
dt, dd { margin: 0; font-size: inherit; }
dt { color: var(--muted-foreground); }
dt.kin { color: var(--kin); }
dt.friend { color: var(--friend); }
dt.owes, dt.is_owed { color: var(--favor); }

@media (min-width: 641px) and (max-width: 1050px) {
  .trust { display: grid; grid-template-columns: 1fr 1fr; gap: 10px 24px; }
  .trust > header { grid-column: 1 / -1; }
  .detail { border-top: 0; }
}
