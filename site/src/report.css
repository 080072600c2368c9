header { display: flex; flex-wrap: wrap; align-items: center; gap: 8px; }
h2 { margin: 0 auto 0 0; color: var(--sun); font-size: 1.4rem; outline: none; }
button { min-height: 40px; }
canvas { width: 100%; height: auto; border-radius: 12px; }

dl {
  display: flex;
  flex-wrap: wrap;
  justify-content: space-around;
  gap: 4px 16px;
  margin: 0;
  padding: 11px 14px;
  border-radius: 12px;
  background: var(--panel);
}

dl div { display: flex; flex-direction: row-reverse; align-items: baseline; gap: 6px; }
dt { color: var(--faint); font-size: 0.85rem; }
dd { margin: 0; font-size: 1.1rem; font-weight: 600; }

@media (prefers-reduced-motion: no-preference) {
  canvas { animation: appear 0.9s; }
}

@keyframes appear { from { opacity: 0.3; } }
