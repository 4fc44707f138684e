.ledger {
  display: grid; grid-template-columns: repeat(auto-fill, minmax(290px, 1fr)); gap: 8px;
  list-style: none; margin: 0; padding: 0;
}
.ledger li {
  display: flex; align-items: center; gap: 10px; margin: 0; padding: 7px 10px;
  background: var(--muted); border-radius: 14px; font-size: 0.9rem; line-height: 1.35;
}
.ledger .care { box-shadow: inset 0 0 0 1px #ff6b8180; }
.passing { display: inline-flex; align-items: center; gap: 2px; flex: none; --portrait-size: 36px; }
.footnotes { margin-top: 10px; color: var(--muted-foreground); font-size: 0.87rem; }
