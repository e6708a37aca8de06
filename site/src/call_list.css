.calls { display: grid; gap: .7rem }
.tiles { --tile-width: 19rem; gap: .5rem 2.5rem }
li { display: flex; align-items: center; gap: .6rem; min-height: 2.7rem }
li :global(strong) { flex: 1; min-width: 0; overflow-wrap: anywhere }
.segmented { flex: none }
.segmented button { width: 2.2rem; height: 2.3rem; padding: 0; font-size: 1.05rem; font-weight: 700 }
