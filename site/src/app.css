header {
  grid-column: 1 / -1;
  display: flex;
  flex-wrap: wrap;
  align-items: center;
  gap: 6px 12px;
}

h1 { margin: 0; font-size: min(1.7rem, 6vw); font-style: italic; font-weight: 500; }

.field { display: grid; grid-template-columns: minmax(0, 1fr); gap: 8px; align-content: start; }

.bar {
  display: flex;
  flex-wrap: wrap;
  align-items: center;
  gap: 0 10px;
  min-height: 50px;
  padding: 4px 14px;
  border-radius: 12px;
  background: var(--panel);
  font-size: 0.95rem;
  line-height: 1.3;
}

.advice { flex: 1 1 18rem; display: flex; align-items: center; gap: 10px; margin: 0; }
.looking { outline: 2px dashed var(--sun); outline-offset: -2px; }
.looking .advice { margin-block: 3px; font-size: 0.85rem; }

.advice :global(svg) { flex: none; color: var(--sun); }
