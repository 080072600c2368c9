.stage {
  position: relative;
  aspect-ratio: 3 / 2;
  overflow: hidden;
  border-radius: 12px;
  background: #dcecf5;
  container-type: inline-size;
  user-select: none;
}

canvas {
  position: absolute;
  inset: 0;
  width: 100%;
  height: 100%;
  cursor: crosshair;
  outline-offset: -3px;
  touch-action: none;
}

.cursor {
  position: absolute;
  width: 1.5cqw;
  aspect-ratio: 1;
  translate: -50% -50%;
  border: 2px solid #12304f;
  border-radius: 50%;
  box-shadow: 0 0 0 1.5px white;
}

.cursor.snow { width: 2.1cqw; background: rgb(255 255 255 / 0.7); }

.frame {
  position: absolute;
  inset: 0;
  border: max(4px, 0.8cqw) solid;
  border-image: repeating-linear-gradient(45deg, var(--sun) 0 8px, var(--night) 0 16px) 8;
  pointer-events: none;
}

.frame b {
  position: absolute;
  padding: 0 0.5em;
  border-end-end-radius: 0.6em;
  background: var(--sun);
  color: var(--night);
  font-size: max(10px, 2cqw);
}
