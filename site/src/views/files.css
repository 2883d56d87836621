/* A phone has room for just the icons, but a screen reader still gets the words. */
@media (max-width: 560px) {
  .word { position: absolute; width: 1px; height: 1px; overflow: hidden; clip-path: inset(50%) }
}
