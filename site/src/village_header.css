/* These are links to a village's screens, drawn as tabs. */
.sections { display: flex; gap: 1.5rem; overflow-x: auto; box-shadow: inset 0 -1px var(--border) }
.sections a {
  padding-block: .6rem;
  border-bottom: 3px solid transparent;
  color: var(--muted-foreground);
  font-weight: 550;
  text-decoration: none;
  white-space: nowrap;
}
.sections a:is(:hover, [aria-current]) { color: var(--foreground) }
.sections a[aria-current] { border-color: var(--primary) }

@media (max-width: 30rem) {
  .sections { justify-content: space-between; gap: .5rem; font-size: clamp(.75rem, 3.7vw, 1rem) }
}
