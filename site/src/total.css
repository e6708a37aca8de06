.total { color: var(--signal); font-size: 1.2rem }
.total.below-zero { color: var(--clash) }
