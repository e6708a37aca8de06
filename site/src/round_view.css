.round { display: flex; flex-wrap: wrap; align-items: center; gap: 1.25rem }
.choices { --garment-size: 2.9rem; display: grid; flex: 1 1 17rem; gap: .55rem }

.choice {
  display: flex;
  align-items: center;
  gap: .5rem;
  padding: .35rem .8rem;
  border: 2px solid transparent;
  border-radius: var(--radius);
  background: var(--muted);
  font-size: 1.05rem;
  font-weight: 600;
}
.choice:hover { border-color: var(--primary) }
.choice[aria-pressed=true] { border-color: var(--signal) }
.choice .row { --gap: .15rem; flex: none; flex-direction: column; align-items: end }
.scoops { white-space: nowrap }
