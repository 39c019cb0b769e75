.latest { display: flex; flex-wrap: wrap; align-items: center; gap: .4rem 1.25rem }
.latest a { font-size: .9rem }
.reading { display: flex; align-items: center; gap: .5rem; margin: 0 }
.reading :global(svg) { flex: none }
.reading.above {
  padding: .5rem .9rem;
  border: 2px solid;
  border-radius: var(--radius);
  color: light-dark(#a31919, #ffa6a0);
  font-weight: 600;
}
