main { max-width: 62rem }
form { max-width: none }
.rail { display: grid; gap: .4rem }
.rail :global(.chip) { height: auto; padding-block: .2rem; font-size: .95rem }
.rail :global(.garment-icon) { display: inline-block; margin-inline-end: .4rem; vertical-align: middle }

/* The field goes on to the next line if the garments leave it less than this. */
.rail :global(input[placeholder]) { min-width: 10rem }
