/* Each of up to seven columns asks for the same share, so a long name can't squeeze the others. */
.guesses :global(thead th) { width: calc(100% / 7); white-space: normal; overflow-wrap: anywhere }
