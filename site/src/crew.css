.crew { display: flex; flex-direction: column; gap: .6rem }
ul { display: grid; gap: .45rem; margin: 0 0 auto; padding: 0; list-style: none }
li { display: flex; align-items: center; gap: .6rem; margin: 0 }
li > div { display: grid; flex: 1; line-height: 1.25; overflow-wrap: anywhere }
.status { white-space: normal }
li :global(.garment) { flex: 1; flex-direction: row-reverse; font-size: .9rem; text-align: end }
