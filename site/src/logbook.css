.logbook { --source-width: 12.5rem }
.logbook :global(table) { width: 100%; table-layout: fixed }
.logbook :global(:is(th, td)) { padding: .2rem; white-space: normal; text-align: center }
.logbook :global(:is(th, td):first-child) { width: var(--source-width); padding-inline: .5rem; text-align: start }

.entry {
  --edge: transparent;
  position: relative;
  display: grid;
  padding: .15rem .2rem .3rem;
  border: 1px solid var(--edge);
  border-radius: .6rem;
  background: color-mix(in srgb, var(--edge) 10%, transparent);
  font-size: .78rem;
  line-height: 1.15;
}
.entry :global(.garment) { flex-direction: column; gap: 0 }
.is-new { --edge: var(--news); border-color: transparent }
.matches { --edge: var(--signal) }
.clashes { --edge: var(--clash) }
.unknown { border: 1px dashed var(--muted-foreground) }
.mark { position: absolute; inset: .2rem .3rem auto auto; color: var(--edge); font-size: .7rem }

.rival { display: grid; gap: .2rem; padding-block: .2rem }
.who { display: flex; align-items: center; gap: .4rem }
.who > div { display: grid; min-width: 0; line-height: 1.2 }
.who strong { overflow: hidden; text-overflow: ellipsis; white-space: nowrap }
.fit { font-size: .78rem }
.fit span { white-space: nowrap }
.slider { display: flex; align-items: center; gap: .2rem }
.slider output { flex: 1; color: var(--seat); font-size: .85rem; line-height: 1.1; text-align: center }

/* A phone fits all eight rounds by showing only the pictures. Screen readers still get the names. */
@media (max-width: 52rem) {
  .logbook { --source-width: 6.8rem; --garment-size: min(6.5vw, 2.5rem) }
  .logbook :global(:is(th, td)) { padding: .2rem 1px }
  .logbook :global(:is(th, td):first-child) { padding-inline: 0 .3rem }
  .entry { padding: .9rem 0 .3rem; border-radius: .4rem }
  .entry :global(.garment > span) { position: absolute; width: 1px; height: 1px; overflow: hidden }
  .mark { inset: .1rem 0 auto; font-size: .65rem }
  .who :global(.face) { display: none }
  .slider { flex-wrap: wrap }
  .slider button { flex: 1 }
  .slider output { flex-basis: 100%; order: 1 }
}
