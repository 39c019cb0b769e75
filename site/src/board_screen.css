/* A tile's heading is a link that covers all of it. */
.tiles {
  display: grid;
  grid-template-columns: repeat(auto-fill, minmax(min(19rem, 100%), 1fr));
  gap: 1rem;
}
.tile { position: relative; align-content: start; --gap: .75rem }
.tile:hover { border-color: var(--primary) }
.tile h3 { font-size: 1.2rem }
.tile h3 a { color: inherit; text-decoration: none }
.tile h3 a::after { content: ""; position: absolute; inset: 0 }
.tile p { margin: 0 }
.tile :global(.badge) { margin-inline-start: auto }
