/* The clock is as wide at any hour, so that the header doesn't wrap and move the ice. */
.clock { min-width: 7.2em; margin: 0 0 0 auto; font-size: 1.05rem; font-weight: 600; text-align: right; }
.foreseen { color: var(--sun); line-height: 1.1; }
.foreseen small { display: block; max-width: none; color: inherit; line-height: 1; }

.forecast { display: flex; flex-direction: row-reverse; flex-wrap: wrap; align-items: center; gap: 2px 8px; }
small { max-width: 8rem; color: var(--faint); font-size: 0.72rem; line-height: 1.25; }
ol { display: flex; gap: 3px; margin: 0; padding: 0; list-style: none; }

li {
  display: grid;
  grid-template-columns: auto auto;
  place-items: center;
  gap: 3px 2px;
  width: 3.1rem;
  margin: 0;
  padding: 5px 6px;
  border-radius: 8px;
  background: var(--panel);
  color: var(--faint);
  font-size: 0.85rem;
}

.sunny { color: var(--sun); }
.hot { color: var(--alarm); }
li[aria-current="true"] { box-shadow: inset 0 0 0 1px var(--snow); }
progress { grid-column: 1 / -1; height: 3px; --bar: currentColor; }
