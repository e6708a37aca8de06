.television {
  display: flex;
  flex: 1 1 19rem;
  gap: .7rem;
  padding: .8rem;
  border-radius: 1.5rem;
  background: linear-gradient(160deg, #f0875a, #b84a48);
  box-shadow: inset 0 -4px 0 #0003, inset 0 2px 0 #fff5;
}

.tube {
  position: relative;
  display: grid;
  flex: 1;
  place-items: center;
  padding: .6rem 0 1.7rem;
  overflow: hidden;
  border: 4px solid #2a1630;
  border-radius: 14% / 12%;
  background: radial-gradient(circle at 50% 45%, #3f7f8c, #14303f 80%);
  color: var(--signal);
  font: 700 .7rem ui-monospace, monospace;
  letter-spacing: .1em;
  text-transform: uppercase;
}
.tube::after {
  content: "";
  position: absolute;
  inset: 0;
  background: repeating-linear-gradient(transparent 0 3px, #0002 3px 4px);
}
.tube :global(.alien) { height: 14rem }
.station { position: absolute; top: .8rem; left: 1rem }
.caption { position: absolute; inset: auto 0 0; padding: .3rem; background: #0006; text-align: center }

.controls { display: flex; flex-direction: column; gap: .7rem; width: 1.9rem; padding-block: .8rem }
.knob {
  aspect-ratio: 1;
  border-radius: 50%;
  background: linear-gradient(60deg, #fff3d6 44%, #2a1630 45% 55%, #fff3d6 56%);
}
.knob + .knob { rotate: 80deg }
.speaker { flex: 1; background: repeating-linear-gradient(transparent 0 6px, #2a163099 6px 9px) }

@keyframes tune-in { from { opacity: 0; filter: blur(6px) grayscale(1); transform: skewX(25deg) } }

@media (prefers-reduced-motion: no-preference) {
  .tube :global(.alien) { animation: tune-in .5s ease-out }
}

@media (max-width: 40rem) {
  .tube :global(.alien) { height: 9.5rem }
}
