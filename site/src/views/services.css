section { outline: none }

.service {
  display: grid;
  grid-template-columns: 12rem minmax(0, 1fr) 2.25rem;
  align-items: start;
  gap: 0.5rem 1rem;
  padding-top: 1rem;
  border-top: 1px solid var(--border);

  h2 { font-size: 1rem; overflow-wrap: anywhere }
  small { display: block; margin-top: 0.3rem }

  @media (width < 40rem) {
    grid-template-columns: minmax(0, 1fr) auto;

    > :nth-child(2) { grid-area: 2 / 1 / 3 / 3 }
  }
}

.lasts {
  color: var(--muted-foreground);

  [data-verdict="meets"] & { color: var(--success) }
  [data-verdict="misses"] & { color: var(--destructive) }
}

.new-service {
  display: flex;
  flex-flow: row wrap;
  align-items: center;
  gap: 0.5rem;
  max-width: none;
  padding-top: 1rem;
  border-top: 1px solid var(--border);

  input { width: min(18rem, 100%) }
}
