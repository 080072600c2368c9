span { position: absolute; white-space: nowrap; }

.pond {
  translate: -50% -125%;
  color: #0a3866;
  font: italic 600 max(9px, 1.6cqw) var(--font-heading);
  text-shadow: 0 0 2px white, 0 0 3px white, 0 0 5px white;
}

.tag {
  translate: -50% 2.3cqw;
  padding: 0.05em 0.65em;
  border-radius: 1em;
  background: rgb(11 26 44 / 0.82);
  font-size: max(9px, 1.35cqw);
}

.alarm { background: #c4341c; }
