span { position: absolute; white-space: nowrap; }

.pond {
  translate: -50% -50%;
  color: white;
  font: italic 600 max(9px, 1.6cqw) var(--font-heading);
  text-shadow: 0 0 2px #06407a, 0 0 3px #06407a, 0 1px 4px #06407a;
}

.tag {
  translate: -50% 2.3cqw;
  padding: 0.05em 0.65em;
  border-radius: 1em;
  background: rgb(11 26 44 / 0.82);
  font-size: max(9px, 1.35cqw);
}

.alarm { background: #c4341c; }
