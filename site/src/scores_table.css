/* A tablet only has room for all nine columns if they're closer, and their headings wrap. */
@media (48rem < width < 66rem) {
  .scores :global(tr > :not(:first-child, :last-child)) { padding-inline-start: 0; white-space: normal }
  .scores :global(thead :is(th, button)) { height: auto; white-space: normal; text-align: end }
  .scores :global(thead th:first-child) { text-align: start }
}
