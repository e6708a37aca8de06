h1 { overflow-wrap: anywhere }
.stage { padding: .2rem .7rem; font-size: .95rem }
.desk { display: grid; grid-template-columns: minmax(0, 1fr); gap: 1rem }

@media (min-width: 62rem) {
  .desk { grid-template-columns: minmax(0, 2fr) minmax(0, 1fr) }
}
