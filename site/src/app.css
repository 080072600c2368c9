/* The ice is as large as it can be without making the page scroll. */
main {
  display: grid;
  grid-template-columns: minmax(0, max(40rem, calc((100dvh - 172px) * 1.5))) minmax(17rem, 21rem);
  justify-content: center;
  gap: 8px 18px;
  padding: 10px 16px;
}

header {
  grid-column: 1 / -1;
  display: flex;
  flex-wrap: wrap;
  align-items: center;
  gap: 6px 12px;
}

h1 { margin: 0; font-size: min(1.7rem, 6vw); font-style: italic; font-weight: 500; }

.field { display: grid; grid-template-columns: minmax(0, 1fr); gap: 8px; align-content: start; }

.bar {
  display: flex;
  flex-wrap: wrap;
  align-items: center;
  gap: 0 10px;
  min-height: 50px;
  padding: 4px 14px;
  border-radius: 12px;
  background: var(--panel);
  font-size: 0.95rem;
  line-height: 1.3;
}

.advice { flex: 1 1 18rem; display: flex; align-items: center; gap: 10px; margin: 0; }
.looking { outline: 2px dashed var(--sun); outline-offset: -2px; }
.looking .advice { margin-block: 3px; font-size: 0.85rem; }

.advice :global(svg) { flex: none; color: var(--sun); }

@media (max-width: 900px) {
  main { grid-template-columns: minmax(0, 1fr); padding-inline: 8px; }
}

/* On a phone that's held sideways, the ice is as tall as fits under the header, with the toolbar
   and the advice beside it. calendar.css, slider.css, stage.css and toolbar.css use the same
   sizes. */
@media (560px < width <= 1000px) and (height <= 500px) {
  main { grid-template-columns: minmax(0, 1fr); gap: 6px; padding: 6px 8px; }
  header { flex-wrap: nowrap; gap: 8px; }
  header button { flex: none; }
  h1 { font-size: 1.15rem; line-height: 1.1; }

  .field:has(> .bar) {
    grid-template: auto 1fr / minmax(0, calc((100svh - 72px) * 1.5)) minmax(15rem, 1fr);
    align-items: start;
  }

  .bar { padding-inline: 10px; font-size: 0.85rem; }
}
