.ledger {
  display: grid; grid-template-columns: repeat(auto-fill, minmax(min(290px, 100%), 1fr)); gap: 8px;
  list-style: none; margin: 0; padding: 0;
}
.ledger li {
  display: flex; flex-wrap: wrap; align-items: center; gap: 2px 10px; margin: 0; padding: 7px 10px;
  background: var(--muted); border-radius: 14px; font-size: 0.9rem; line-height: 1.35;
}

/* The words go under the portraits only if their tag wouldn't fit beside them. */
.ledger li > :last-child { flex: 1; }
.ledger .care { box-shadow: inset 0 0 0 1px #ff6b8180; }
.passing { display: inline-flex; align-items: center; gap: 2px; flex: none; --portrait-size: 36px; }
.footnotes { margin-top: 10px; color: var(--muted-foreground); font-size: 0.87rem; }
