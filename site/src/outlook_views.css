.tally { display: grid; gap: .5rem }
.blocks { display: flex; gap: 2px; height: .7rem; overflow: hidden; border-radius: 1rem }
.blocks span { flex: 1; background: var(--fill) }
.tally ul {
  display: flex;
  flex-wrap: wrap;
  gap: .1rem .9rem;
  margin: 0;
  padding: 0;
  font-size: .85rem;
}
.tally li {
  display: flex;
  align-items: center;
  gap: .3rem;
  margin: 0;
  color: var(--ink);
  white-space: nowrap;
}
.verdict {
  display: inline-flex;
  align-items: center;
  gap: .4rem;
  color: var(--ink);
  font-size: .9rem;
  font-weight: 600;
  white-space: nowrap;
}
