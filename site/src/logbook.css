.logbook { --source-width: 12.5rem; --least-width: 3.1rem; --name-size: .78rem }
.logbook :global(table) { width: 100%; min-width: calc(var(--source-width) + var(--rounds) * var(--least-width)); table-layout: fixed }
.logbook :global(:is(th, td)) { padding: .2rem; white-space: normal; text-align: center }
.logbook :global(:is(th, td):first-child) { width: var(--source-width); padding-inline: .5rem; text-align: start }
.logbook :global(td:not(:first-child)) { font-size: var(--name-size) }

/* An entry's own em is the room that "sneakers", the widest ready-made word, needs in its font.
   The query below could say that in ch, but the tests' simulated browser can't read it there. */
.entry {
  --edge: transparent;
  container-type: inline-size;
  position: relative;
  display: grid;
  padding-inline: .2rem;
  border: 1px solid var(--edge);
  border-radius: .6rem;
  background: color-mix(in srgb, var(--edge) 10%, transparent);
  font-size: 7.4ch;
  line-height: 1.15;
}
.entry :global(.garment) { flex-direction: column; gap: 0; padding-block: .9rem .3rem; font-size: var(--name-size) }
:is(.my-hat, .my-coat, .my-shoes) :global(.garment) { padding-bottom: 1rem }
.is-new { --edge: var(--news); border-color: transparent }
.matches { --edge: var(--signal) }
.clashes { --edge: var(--clash) }
.unknown { border: 1px dashed var(--muted-foreground) }
.mark { position: absolute; inset: .1rem 0 auto; color: var(--edge); font-size: .7rem }
.unknown .mark { color: var(--muted-foreground) }
.was-shown { border-color: var(--primary) }
.eye { position: absolute; inset: auto 0 .1rem; color: var(--primary); font-size: .7rem }

/* Where there's only room for a picture, screen readers still get the name. */
.entry :global(.garment > span) { position: absolute; width: 1px; height: 1px; overflow: hidden }

/* A column shows names if it has room for every word in the ready-made wardrobes. */
@media (width > 52rem) {
  @container (width >= 1em) {
    .entry :global(.garment) { padding-block: .8rem .3rem }
    .entry :global(.garment > span) { position: static; width: auto; height: auto; overflow: visible }
    .mark { inset: .1rem .3rem auto auto }
    .eye { inset: .1rem auto auto .3rem; font-size: .8rem }
  }
}

.rival { display: grid; gap: .2rem; padding-block: .2rem }
.who { display: grid; grid-template: "face name" "face fit" / auto minmax(0, 1fr); align-items: center; gap: 0 .4rem; line-height: 1.2 }
.who :global(.face) { grid-area: face }
.who strong { grid-area: name; display: flex }
.name { overflow: hidden; text-overflow: ellipsis; white-space: nowrap }
.seat-number { flex: none; white-space: pre }
.fit { grid-area: fit; font-size: .78rem }
.fit span { white-space: nowrap }
.slider { display: flex; align-items: center; gap: .2rem }
.slider output { flex: 1; color: var(--seat); font-size: .85rem; line-height: 1.1; text-align: center }

/* A phone fits the rounds by shrinking the pictures and the first column. */
@media (max-width: 52rem) {
  .logbook {
    --source-width: 6.8rem;
    --least-width: 1rem;
    --round-width: max(var(--least-width), (100vw - 9rem) / var(--rounds));
    --garment-size: min(6.5vw, 2.5rem, var(--round-width) - 2px);
  }
  .logbook :global(thead th:not(:first-child)) { font-size: min(.9rem, var(--round-width) * .65) }
  .logbook :global(:is(th, td)) { padding: .2rem 1px }
  .logbook :global(:is(th, td):first-child) { padding-inline: 0 .3rem }
  .entry { justify-content: center; padding-inline: 0; border-radius: .4rem }
  .mark { font-size: min(.65rem, var(--round-width) * .45); white-space: nowrap }
  .who { grid-template-areas: "name name" "face fit"; column-gap: .2rem }
  .who :global(.face) { width: 1.8rem; height: 1.6rem }
  .slider { flex-wrap: wrap }
  .slider button { flex: 1 }
  .slider output { flex-basis: 100%; order: 1 }
}
