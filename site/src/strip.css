@media (any-pointer: coarse) {
  div { position: absolute; z-index: 2; inset-block: 0; background: rgb(11 26 44 / 0.75); }
}
