/* The page has four layouts, and no other sheet asks for the window's size. Each view's own sheet
   gives its wide look, and the rules here are more specific than those that they change.

     Layout     Width in pixels   Height       What's beside the ice
     upright    up to 560         any          nothing
     sideways   561 to 1000       up to 500    the toolbar and the advice
     column     561 to 900        over 500     nothing
     wide       any other window               the panels

   The ice is always 1.5 times as wide as it's tall. */

/* Wide. The ice is as large as it can be without making the page scroll. */
main {
  /* The header, the toolbar and the advice, with three gaps and the page's padding. */
  --wide-surround: calc(38px + 40px + 50px + 3 * 8px + 2 * 10px);

  display: grid;
  grid-template-columns:
    minmax(0, max(40rem, (100dvh - var(--wide-surround)) * 1.5))
    minmax(17rem, 21rem);
  justify-content: center;
  gap: 8px 18px;
  padding: 10px 16px;
}

/* Upright and column. A finger on the ice draws, and can't scroll. With nothing beside the ice,
   it's kept short enough that however the page is scrolled, there's a strip above or below it. */
@media (width <= 560px), (560px < width <= 900px) and (height > 500px) {
  main { grid-template-columns: minmax(0, 1fr); padding-inline: 8px; }

  main .stage {
    /* A finger needs 44 pixels. */
    --strip: 48px;

    justify-self: center;
    width: min(100%, (100svh - 2 * var(--strip)) * 1.5);
  }
}

/* Upright. The forecast has a row of its own. */
@media (width <= 560px) {
  main .forecast { flex-direction: column-reverse; width: 100%; }
  main .forecast li { padding-inline: 3px; }
}

/* Sideways. The ice is as tall as fits under a header of one row. */
@media (560px < width <= 1000px) and (height <= 500px) {
  main {
    /* The header, with one gap and the page's padding. */
    --sideways-surround: calc(54px + 6px + 2 * 6px);

    grid-template-columns: minmax(0, 1fr);
    gap: 6px;
    padding: 6px 8px;
  }

  main > header { flex-wrap: nowrap; gap: 8px; }
  main > header button { flex: none; }
  main > header h1 { font-size: 1.15rem; line-height: 1.1; }
  main .clock { flex: none; order: 1; }
  main .forecast { flex: 1 0 17rem; flex-flow: column-reverse; max-width: 23rem; margin-left: auto; }
  main .forecast li { padding-inline: 2px; }

  /* The final map has the field to itself. */
  main .field:has(> .stage) {
    grid-template-rows: auto 1fr;
    grid-template-columns:
      minmax(0, calc((100svh - var(--sideways-surround)) * 1.5))
      minmax(15rem, 1fr);
    align-items: start;
  }

  main .stage { grid-area: 1 / 1 / 3; width: 100%; }
  main .bar { padding-inline: 10px; font-size: 0.85rem; }
}

/* Upright and sideways. The forecast, the toolbar and the slider each fill a narrow space. */
@media (width <= 560px), (560px < width <= 1000px) and (height <= 500px) {
  main .forecast small { max-width: none; }
  main .forecast ol { width: 100%; }
  main .forecast li { flex: 1; width: auto; }

  main .toolbar button { padding-inline: 8px; }
  main .toolbar .run { flex: 1 0 8.5rem; min-width: 0; }
  main .toolbar .effort { flex: 1 1 5.5rem; margin-inline: 0; font-size: 0.75rem; }

  main .slider input { flex-basis: 100%; }
  main .slider b { width: 100%; text-align: center; }
}

/* This goes by the toolbar's own width. Beside the ice on a small phone, it keeps to three rows. */
@container (width < 17rem) {
  main .toolbar .run { flex-basis: 7.5rem; }
}
