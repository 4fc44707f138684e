ul { list-style: none; margin: 0; padding: 0; }
.tonight { outline: none; }
.cases { display: grid; grid-template-columns: repeat(auto-fit, minmax(200px, 1fr)); gap: 10px; }

.case {
  display: flex; flex-direction: column; gap: 6px; margin: 0; padding: 10px 12px;
  background: var(--muted); border: 1px solid transparent; border-radius: 14px; font-size: 0.9rem;
}
.case.in-danger { border-color: #ff6b8180; }
.case header { display: flex; gap: 10px; align-items: center; }
.case h3 { font-size: 1.1rem; line-height: 1.2; }
.case footer { display: flex; gap: 6px; margin-top: auto; padding-top: 2px; }

.case button:not(.ghost) { border: 1px solid #5c5185; }

.outlook { color: var(--kin); font-size: 0.85rem; line-height: 1.3; }
.in-danger .outlook { color: #ff97a6; }
.sources { display: grid; gap: 3px; }
.sources:empty { display: none; }
.sources li { margin: 0; }
.hint { color: var(--muted-foreground); font-size: 0.85rem; line-height: 1.35; }
.chance { color: var(--friend); }
