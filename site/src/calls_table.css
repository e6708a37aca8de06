/* Where the rows are cards, the name of whoever was called gets a line to itself. */
.all-calls :global(tbody tr > :nth-child(2)) { grid-column: 1 / -1; flex-basis: 100% }
