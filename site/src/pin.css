div { position: absolute; pointer-events: none; }
