.verdict {
  display: flex;
  flex-wrap: wrap;
  align-items: center;
  gap: 1rem 1.5rem;
  background: linear-gradient(110deg, #4a2486, var(--card) 70%);
}
.verdict :global(svg.face) { width: 6rem; height: 5.2rem }
.verdict h2 { font-size: 1.9rem; line-height: 1.2; overflow-wrap: anywhere }
.verdict p { color: var(--foreground) }
.total { color: var(--signal); font-size: 1.2rem }
.total.below-zero { color: var(--clash) }
.running { max-width: 40rem }

/* Each of up to seven columns asks for the same share, so a long name can't squeeze the others. */
.guesses :global(thead th) { width: calc(100% / 7); white-space: normal; overflow-wrap: anywhere }

/* Where the rows are cards, the name of whoever was called gets a line to itself. */
.all-calls :global(tbody tr > :nth-child(2)) { grid-column: 1 / -1; flex-basis: 100% }

/* A tablet only has room for all nine columns if they're closer, and their headings wrap. */
@media (48rem < width < 66rem) {
  .scores :global(tr > :not(:first-child, :last-child)) { padding-inline-start: 0; white-space: normal }
  .scores :global(thead :is(th, button)) { height: auto; white-space: normal; text-align: end }
  .scores :global(thead th:first-child) { text-align: start }
}
