.banner { display: flex; flex-wrap: wrap; align-items: center; gap: 1.5rem 3rem }
.banner > * { flex: 1 1 22rem }
h1 { font-size: clamp(1.9rem, 4vw, 2.7rem); line-height: 1.1 }
.banner p { font-size: 1.1rem }

.parade { display: grid; grid-template-columns: repeat(4, 1fr); gap: .5rem }
figure { margin: 0 }
figcaption { color: var(--signal); font-size: .85rem; text-align: center }

.steps { --tile-width: 13.5rem; counter-reset: step }
.steps h3::before { counter-increment: step; content: counter(step) ". "; color: var(--signal) }
.notes { margin-block: 1rem 0 }
.help { width: 44rem }
