/* Between a phone and a wide screen, the bar has no room for the app's name beside six links. */
@media (48rem < width < 72rem) {
  header :global(.wordmark) { font-size: 0; gap: 0 }
  header :global(.wordmark svg) { font-size: 1.15rem }
}

@media (48rem < width < 60rem) {
  nav :global(svg) { display: none }
}
