.chooser { display: flex; align-items: center; gap: 4px; }
p { margin: 0 auto 0 14px; }
strong { font: 600 1.15rem var(--font-heading); }
small { margin-left: 8px; color: var(--sun); white-space: nowrap; }
button { flex: none; width: 40px; height: 40px; }
