.toolbar { display: flex; flex-wrap: wrap; align-items: center; gap: 8px 6px; container-type: inline-size; }
.tools { display: flex; gap: 4px; }

button { min-height: 40px; padding-inline: 14px; }
button[aria-pressed="true"] { background: var(--snow); color: var(--night); }
.run { min-width: 9.5rem; }

.effort {
  display: grid;
  gap: 4px;
  width: 8.5rem;
  margin-inline: 8px auto;
  color: var(--faint);
  font-size: 0.82rem;
}

.effort strong { color: var(--snow); }

/* Without their icons, the buttons still fit in one row, or in two on the smallest phones. */
@container (30rem < width < 52rem) or (width < 23rem) {
  button :global(svg) { display: none; }
  button { padding-inline: 8px; }
  .run { min-width: 7rem; }
  .effort { width: 6.75rem; margin-left: 2px; }
}
