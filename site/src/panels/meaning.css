.meaning {
  --tone: var(--friend);
  padding: 1px 8px; border-radius: 99px; font-size: 0.8rem; white-space: nowrap;
  color: var(--tone); background: color-mix(in srgb, var(--tone) 14%, transparent);
}
.family { --tone: var(--kin); }
.first_favor, .another_favor { --tone: var(--favor); }
.new_friendship { background: var(--friend); color: #2a1a05; font-weight: 600; }
