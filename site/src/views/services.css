section, .lanes { outline: none }

.service {
  display: grid;
  grid-template-columns: 12rem minmax(0, 1fr) 4.5rem;
  align-items: start;
  gap: 0.5rem 1rem;
  padding-top: 1rem;
  border-top: 1px solid var(--border);

  h2 { font-size: 1rem; overflow-wrap: anywhere }
  small { display: block; margin-top: 0.3rem }

  @media (width < 40rem) {
    grid-template-columns: minmax(0, 1fr) auto;

    > :nth-child(2) { grid-area: 2 / 1 / 3 / 3 }
  }
}

.lasts {
  color: var(--muted-foreground);

  [data-verdict="meets"] & { color: var(--success) }
  [data-verdict="misses"] & { color: var(--destructive) }
}

.buttons { display: flex; justify-content: end }

.lanes {
  padding-inline-start: 1rem;
  border-inline-start: 3px solid var(--border);

  > :first-child { padding-top: 0; border-top: none }
  .service h2 { font-weight: 500 }

  @media (width >= 40rem) {
    .service { grid-template-columns: calc(11rem - 3px) minmax(0, 1fr) 4.5rem }
  }
}

.needed {
  display: flex;
  align-items: center;
  gap: 0.75rem;

  input { width: 4.5rem }
}

.new-name {
  display: flex;
  flex-flow: row wrap;
  align-items: center;
  gap: 0.5rem;
  max-width: none;
  padding-top: 1rem;
  border-top: 1px solid var(--border);

  :global(input) { width: min(18rem, 100%) }
}
