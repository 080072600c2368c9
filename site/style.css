@import "stet/look";
@import "./layouts.css";

@palette { color: #1c8fd1; gray: cool }

:root {
  --night: #0b1a2c;
  --panel: #13273f;
  --line: #27415f;
  --faint: #9db4cc;
  --snow: #eef6fc;
  --water: #4cc3ee;
  --alarm: #ff8a73;
  --sun: #ffcd5c;
  --font-heading: "Iowan Old Style", Palatino, Georgia, "Liberation Serif", serif;
}

html, body, main { background: var(--night); color: var(--snow); font-variant-numeric: tabular-nums; }

dialog, .toast, #notices { background: var(--panel); }
dialog p, #notices { color: var(--snow); }
#notices button { background: none; }

button:not(.primary, .danger) { background: var(--line); }
button:not(.primary, .danger):hover { filter: brightness(1.15); }

progress {
  appearance: none;
  display: block;
  width: 100%;
  height: 5px;
  overflow: hidden;
  border: 0;
  border-radius: 3px;
  background: var(--line);
}

progress::-webkit-progress-bar { background: var(--line); }
progress::-webkit-progress-value { background: var(--bar, var(--water)); }
progress::-moz-progress-bar { background: var(--bar, var(--water)); }
