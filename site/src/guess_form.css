form { max-width: none; gap: .7rem }
.picker { display: flex; align-items: center; gap: .6rem }
.picker :global(strong) { flex: 1; min-width: 0; overflow-wrap: anywhere }
.segmented { flex: none }
.segmented button { width: clamp(2.4rem, 7vw, 4rem); height: 2.3rem; font-size: 1.05rem; font-weight: 700 }
.segmented [aria-pressed=true] { background: var(--signal); color: #10241b }

/* This goes under the buttons, so that it doesn't push them aside as it comes and goes. */
.unsent { flex-basis: 100%; max-width: none; margin: 0 }

/* A phone has no room for a call between the name and the guess, so it goes under them. */
@media (max-width: 40rem) {
  .picker { flex-wrap: wrap; row-gap: .2rem }
  .called { flex-basis: 100%; order: 1; text-align: end }
}

/* The narrowest have no room for a name beside the guess, so that goes under it too. */
@media (max-width: 23rem) {
  .segmented { flex-basis: 100% }
  .segmented button { flex: 1 }
}
