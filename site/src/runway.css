.runway { display: grid; grid-template-columns: repeat(11, minmax(4.2rem, 1fr)); gap: .4rem; overflow-x: auto }
figure { margin: 0 0 .3rem }
figcaption { color: var(--news); font-size: .8rem; line-height: 1.15; text-align: center; overflow-wrap: anywhere }
.stretch { padding: .15rem .9rem; border-radius: 1rem; background: var(--seat); color: #1b1430; font-weight: 600; overflow-wrap: anywhere }
.from-step-0 { grid-column: 1 / span 8 }
.from-step-1 { grid-column: 2 / span 8 }
.from-step-2 { grid-column: 3 / span 8 }
.from-step-3 { grid-column: 4 / span 8 }
