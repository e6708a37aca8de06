.invitation { display: flex; flex-wrap: wrap; align-items: center; gap: 1rem 1.5rem }
.code { color: var(--signal); font: 700 clamp(1.4rem, 7vw, 2.5rem)/1.2 ui-monospace, monospace; letter-spacing: .1em }
.seat { display: flex; align-items: center; gap: .6rem; padding: .75rem 1rem }
.seat strong { min-width: 0; overflow-wrap: anywhere }
.rail { --garment-size: 2.4rem; display: grid; align-content: start; margin: 0; list-style: none }
.rail li { display: flex }
