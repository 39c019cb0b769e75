.group {
  break-inside: avoid;
  overflow: hidden;
  border: 1px solid var(--border);
  border-inline-start: 6px solid var(--fill);
  border-radius: var(--radius);
  background: var(--card);
}
.group > header {
  display: flex;
  margin: 0;
  flex-wrap: wrap;
  align-items: center;
  gap: .15rem 1.25rem;
  padding: .7rem 1.1rem;
  background: var(--tint);
  color: var(--ink);
}
.group h2 { display: flex; align-items: center; gap: .5rem; font-size: 1.2rem; color: inherit }
.group > header p { font-size: .9rem }
.group ul {
  display: grid;
  grid-template-columns: repeat(auto-fill, minmax(min(20rem, 100%), 1fr));
  gap: 1rem 1.5rem;
  margin: 0;
  padding: 1.1rem;
}
.group li { display: flex; align-items: start; gap: .8rem; margin: 0 }
.group li div { display: grid; overflow-wrap: anywhere }
.group a { color: inherit; font-size: 1.1rem; font-weight: 600; text-decoration: none }
.group a:hover { text-decoration: underline }
.group small { text-wrap: balance; color: var(--muted-foreground) }
.group :global(.kind) { background: var(--tint); color: var(--ink) }
