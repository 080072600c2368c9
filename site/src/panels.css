aside { display: flex; flex-direction: column; gap: 8px; font-size: 0.85rem; }
section { padding: 9px 14px 11px; border-radius: 12px; background: var(--panel); }

.foreseen { outline: 2px dashed var(--sun); outline-offset: -2px; }

h2 {
  display: flex;
  justify-content: space-between;
  align-items: baseline;
  margin: 0 0 4px;
  font-size: 1.05rem;
}

small, dt { color: var(--faint); font: 0.75rem var(--font-sans); }
ul, ol { display: grid; gap: 6px; align-content: start; margin: 0; padding: 0; list-style: none; }
li, dl, dd { margin: 0; }

ul li { display: grid; grid-template-columns: auto 1fr auto; align-items: baseline; gap: 1px 8px; }
ul small { overflow: hidden; text-overflow: ellipsis; white-space: nowrap; }
progress { grid-column: 1 / -1; height: 4px; }

.camp { --bar: #6fd6a8; }
.camp li small { color: var(--alarm); }

/* A row keeps room for its warnings, so that the list doesn't jump whenever they're renewed. */
.camp li { align-content: start; min-height: 2.6rem; }
.warnings { grid-column: 1 / -1; display: flex; flex-wrap: wrap; gap: 0 10px; margin: 0; }
.warnings, em { color: var(--sun); font: 0.75rem / 1.3 var(--font-sans); }

.alarm { --bar: var(--alarm); color: var(--alarm); }
.lost span { color: var(--faint); text-decoration: line-through; }

dl { display: grid; grid-template-columns: repeat(3, 1fr); gap: 0; }
dl div { display: block; }
dd { font-size: 1rem; font-weight: 600; }

/* The notes take whatever height the ice leaves them, and scroll within it. */
.notes { flex: 1; display: flex; flex-direction: column; }
ol { flex: 1 1 4.5rem; contain: size; overflow-y: auto; line-height: 1.3; }
