.ask { display: flex; flex-wrap: wrap; align-items: center; gap: 2px 6px; }
.ask button { padding-inline: 9px; border: 1px solid color-mix(in srgb, var(--advice) 55%, transparent); }
.ask span { color: var(--muted-foreground); font-size: 0.85rem; }

.answer, .taken {
  display: flex; flex-wrap: wrap; align-items: center; justify-content: space-between; gap: 6px 16px;
  margin-bottom: 10px; padding: 10px 14px; border-radius: 14px; background: var(--muted); font-size: 0.92rem; line-height: 1.35;
}
.answer { border: 1px solid var(--advice); }
.answer > div { flex: 1 1 280px; }
h3 { color: var(--advice); font-size: 1.1rem; }
h3, #done { outline: none; }
.steps { margin: 2px 0; padding-inline-start: 1.4em; font-weight: 600; }
.steps li { margin: 0; }
.gain { color: var(--friend); }
.loss { color: #ff97a6; }

footer { display: flex; gap: 6px; }
:is(.answer, .taken) button { min-height: 44px; padding-inline: 18px; font-weight: 600; }
.go { background: var(--advice); color: var(--background); }
.taken button { border: 1px solid #5c5185; }
