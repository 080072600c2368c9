.toolbar { display: flex; flex-wrap: wrap; align-items: center; gap: 8px; container-type: inline-size; }
.tools { display: flex; gap: 4px; }

button { min-height: 40px; padding-inline: 14px; }
button[aria-pressed="true"] { background: var(--snow); color: var(--night); }
.run { min-width: 9.5rem; }

.effort {
  display: grid;
  gap: 4px;
  width: 8.5rem;
  margin-inline: 8px auto;
  color: var(--faint);
  font-size: 0.82rem;
}

.effort strong { color: var(--snow); }

/* Without their icons, the buttons still fit in one row, or in two on the smallest phones. */
@container (30rem < width < 47rem) or (width < 21rem) {
  button :global(svg) { display: none; }
  button { padding-inline: 10px; }
  .run { min-width: 7.5rem; }
  .effort { width: 7rem; }
}

@media (max-width: 560px) {
  button { padding-inline: 10px; }
  .run { flex: 1 0 8.5rem; min-width: 0; }
  .effort { flex: 1 1 6.5rem; margin-inline: 0; font-size: 0.75rem; }
}
