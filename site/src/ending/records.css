.records { grid-column: 1 / -1; min-width: 0; --background: var(--card); }
h3 { margin-bottom: 8px; font-size: 1.25rem; }
.who { display: inline-flex; align-items: center; gap: 8px; vertical-align: middle; --portrait-size: 28px; }
.records :global(tr > :first-child) { padding-inline-start: 14px; }
.records :global(tr > :last-child) { padding-inline-end: 14px; }

/* On a phone the table scrolls sideways, and would otherwise spread over the panel's padding. */
@media (max-width: 640px) {
  .records :global(.data-table) { margin-inline: 0; padding-inline: 0; }
  .records :global(.table-sort) { white-space: normal; text-align: end; }
}
