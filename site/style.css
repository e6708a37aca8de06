@import "stet/look";

@palette { color: #b36bff }

:root {
  --radius: 12px;
  --font-size: 15px;
  --font-heading: Futura, "Avenir Next", "Century Gothic", "URW Gothic", var(--font-sans);
  --signal: #7df0b4;
  --news: #ffd23f;
  --clash: #ff7a85;

  /* The page is always night, so the light colors are only for paper. */
  --background: light-dark(white, #110d26);
  --card: light-dark(white, #1c1738);
  --popover: light-dark(white, #1c1738);
  --muted: light-dark(white, #27214a);
  --secondary: light-dark(white, #2a234e);
  --accent: light-dark(white, #2f2857);
  --input: light-dark(#6b6590, #8d86b3);
  --border: #352e5e;
}

/* Three tiles of different sizes scatter the stars. */
body {
  background:
    radial-gradient(1px 1px at 30px 40px, #fff7, transparent) 0 0 / 173px 211px,
    radial-gradient(1.5px 1.5px at 190px 120px, #fff6, transparent) 0 0 / 317px 283px,
    radial-gradient(2px 2px at 90px 300px, #c3a6ff88, transparent) 0 0 / 521px 467px,
    var(--background);
}

.shell > header { position: static }

/* The narrowest phones only have room in the bar for a smaller title, on two lines. */
@media (max-width: 23rem) {
  .shell > header .brand { font-size: .85rem; line-height: 1.15 }
}

.flow > section { padding-top: 0; border: 0 }

/* Each seat has a color, which is its alien's skin. */
.seat-0 { --seat: #8fe36b }
.seat-1 { --seat: #6fd3ff }
.seat-2 { --seat: #ff9ed2 }
.seat-3 { --seat: #ffb866 }
.seat-4 { --seat: #c3a6ff }
.seat-5 { --seat: #f1ec7a }

.garment { display: inline-flex; align-items: center; gap: .5rem; overflow-wrap: anywhere }

/* A name may be 100 letters without a space. */
td.wrap, th.wrap, dialog h2 { overflow-wrap: anywhere }
.own-name { max-width: min(20rem, 25vw); overflow: hidden; text-overflow: ellipsis }

.sign-in { width: 100%; max-width: 24rem }
.signed-out { visibility: hidden }
.sign-in-again { width: 26rem; border: 0; background: none; box-shadow: none }
.sign-in-again[open] { display: grid; gap: 1rem }
.sign-in-again > .row { order: -1 }
.sign-in-again::backdrop { background: var(--background) }
fieldset[name=code] { display: contents }

/* A list with no markers, which lays its items out as cards. */
.tiles {
  display: grid;
  grid-template-columns: repeat(auto-fill, minmax(min(var(--tile-width, 16rem), 100%), 1fr));
  gap: .75rem;
  margin: 0;
  padding: 0;
  list-style: none;
}
.tiles > li { margin: 0 }
