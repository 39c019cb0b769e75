.round { max-width: 46rem }
.round .list { margin-bottom: 0 }
.round .list small { white-space: normal }
.round .list li { align-items: center }
.choices { display: flex; gap: .4rem }
.choices button { min-height: 2.75rem; text-transform: capitalize }
.choices button[aria-pressed=true] {
  border-color: var(--primary);
  background: var(--primary);
  color: var(--primary-foreground);
}

@media (max-width: 30rem) {
  .round :global(.kind) { display: none }
}
