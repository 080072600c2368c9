.slider { flex: 1 1 18rem; display: flex; flex-wrap: wrap; align-items: center; gap: 0 10px; }
input { flex: 1; min-width: 0; height: 40px; margin: 0; touch-action: pan-y; }

/* Its width is fixed, so that the slider doesn't change under a finger. */
b { flex: none; width: 7.2em; color: var(--sun); white-space: nowrap; }
