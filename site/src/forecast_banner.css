.banner {
  display: flex;
  flex-wrap: wrap;
  align-items: center;
  gap: .75rem 2rem;
  padding: 1.1rem 1.5rem;
  border-radius: calc(var(--radius) * 1.5);
}
.banner > div { display: grid; flex: 1 1 14rem; gap: .2rem }
.banner p { margin: 0 }
.banner small { font-size: .85rem }
.banner.calm { column-gap: 1rem; background: var(--muted) }
.banner.calm small { color: var(--muted-foreground) }
.banner.calm :global(svg) { width: 1.5rem; height: 1.5rem; color: var(--muted-foreground) }

/* The waves along its foot are two rows of scallops. */
.banner.flood {
  padding-bottom: 2.4rem;
  color: white;
  background:
    radial-gradient(1.6rem .7rem at 50% 0, transparent 97%, #2d8ac2) 1.5rem 100% / 3rem 1rem repeat-x,
    radial-gradient(1.6rem .7rem at 50% 0, transparent 97%, #1a6a9c) 0 100% / 3rem 1.6rem repeat-x,
    #0d3d5e;
}
.banner.flood small { color: #c5e1f3 }
.peak { display: grid }
.peak strong {
  font-size: 2.75rem;
  line-height: 1.1;
  font-variant-numeric: tabular-nums;
  white-space: nowrap;
}
.when { font-size: 1.1rem; font-weight: 600 }

/* Most printers leave backgrounds out. */
@media print {
  .banner.flood { padding-bottom: 1.1rem; border: 3px solid; background: none }
  .banner.flood, .banner.flood small { color: inherit }
}
