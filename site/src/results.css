.verdict {
  display: flex;
  flex-wrap: wrap;
  align-items: center;
  gap: 1rem 1.5rem;
  background: linear-gradient(110deg, #4a2486, var(--card) 70%);
}
.verdict :global(svg.face) { width: 6rem; height: 5.2rem }
.verdict h2 { font-size: 1.9rem; line-height: 1.2; overflow-wrap: anywhere }
.verdict p { color: var(--foreground) }
