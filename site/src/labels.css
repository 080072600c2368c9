/* shapes/tags.stet keeps room for these, so its sizes have to follow any change here. */
.name { position: absolute; z-index: 1; white-space: nowrap; }
.pond, .tag, .flooding:not(.inline) { display: block; }

.pond {
  color: #0a3866;
  font: italic 600 1em / 1.2 var(--font-heading);
  text-shadow: 0 0 2px white, 0 0 3px white, 0 0 5px white;
}

.tag { padding: 0.05em 0.65em; border-radius: 1em; background: rgb(11 26 44 / 0.82); line-height: 1.5; }

.station {
  padding: 0.1em 0.4em;
  border-radius: 0.4em;
  background: rgb(255 255 255 / 0.8);
  color: var(--night);
  line-height: 1.1;
  text-align: center;
}

.station :global(svg) { width: 1em; height: 1em; margin-right: 0.2em; vertical-align: -0.12em; stroke-width: 3; }
.warned { background: var(--sun); box-shadow: 0 0 0 1px var(--night); }
.lost { text-decoration: line-through; }
.alarm { background: #c4341c; color: var(--snow); }

.leader {
  position: absolute;
  top: -1px;
  height: 2px;
  transform-origin: 0 50%;
  background: var(--night) content-box;
}

.below { rotate: 90deg; }
.left { rotate: 180deg; }
.above { rotate: 270deg; }
