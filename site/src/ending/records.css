.records { grid-column: 1 / -1; min-width: 0; --background: var(--card); }
h3 { margin-bottom: 8px; font-size: 1.25rem; }
.who { display: inline-flex; align-items: center; gap: 8px; vertical-align: middle; --portrait-size: 28px; }
