.chart { padding-block: .5rem }
.chart-row {
  display: grid;
  grid-template-columns: minmax(14rem, 23rem) 1fr 10rem;
  align-items: center;
  column-gap: 1.75rem;
  padding-block: .55rem;
}
.chart-row + .chart-row { border-top: 1px solid var(--border) }
.chart-row small { display: block; text-wrap: balance; color: var(--muted-foreground) }
.chart-top { padding-block: .8rem }
.chart-top h2 { margin: 0; font-size: 1.25rem; font-variant-numeric: tabular-nums }
.chart-name { display: flex; align-items: center; gap: .75rem; overflow-wrap: anywhere }
.chart-name a { color: inherit; font-weight: 600; text-decoration: none }
.chart-name a:hover { text-decoration: underline }

/* The slider overhangs by half its thumb, so that the thumb's middle lines up with the bars. */
.axis input { display: block; width: calc(100% + 1rem); max-width: none; margin-inline: -.5rem }
.ticks { position: relative; height: 1.2rem; color: var(--muted-foreground); font-size: .75rem }
.ticks span { position: absolute; translate: -50%; white-space: nowrap }
.bar { position: relative; display: flex; height: 1rem }
.bar span { background: var(--fill) }
.bar .is-unknown {
  background: repeating-linear-gradient(135deg, var(--fill) 0 2px, var(--tint) 0 6px);
}
.bar i {
  position: absolute;
  inset-block: -.5rem;
  width: 3px;
  border-radius: 2px;
  outline: 2px solid var(--card);
  background: var(--foreground);
  translate: -50%;
}

@media (max-width: 56rem) {
  .chart-row { grid-template-columns: 1fr; row-gap: .6rem; padding-block: .8rem }
  .chart-row :global(.verdict) { order: 1 }
  .chart-row :global(.kind) { display: none }
}
