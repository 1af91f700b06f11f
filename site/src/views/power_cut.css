.workspace {
  display: grid;
  grid-template-columns: minmax(0, 1fr) 22rem;
  align-items: start;
  gap: 1.25rem;

  @media (width < 80rem) { grid-template-columns: minmax(0, 1fr) }
}

aside { display: grid; gap: 1.25rem }

.events {
  display: grid;
  gap: 0.75rem;
  padding: 0;
  list-style: none;

  li { display: grid; grid-template-columns: auto 1fr; align-items: baseline; gap: 0.6rem; margin: 0 }
  b { font-variant-numeric: tabular-nums }
  .badge { margin: 0.25rem 0.25rem 0 0 }
}
