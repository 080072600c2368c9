.slider { flex: 1 1 18rem; display: flex; flex-wrap: wrap; align-items: center; gap: 0 10px; }
input { flex: 1; min-width: 0; height: 40px; margin: 0; touch-action: pan-y; }

/* Its width is fixed, so that the slider doesn't change under a finger. */
b { flex: none; width: 7.2em; color: var(--sun); white-space: nowrap; }

@media (max-width: 560px), (width <= 1000px) and (height <= 500px) {
  input { flex-basis: 100%; }
  b { width: 100%; text-align: center; }
}
