input { width: 11rem; flex: none }
.ongoing { display: grid; gap: .4rem; height: 100%; color: inherit; text-decoration: none; overflow-wrap: anywhere }
.ongoing:hover { border-color: var(--primary) }
