.workspace {
  display: grid;
  grid-template-columns: minmax(0, 1fr) 22rem;
  align-items: start;
  gap: 1.25rem;

  @media (width < 80rem) { grid-template-columns: minmax(0, 1fr) }
}

aside { display: grid; gap: 1.25rem; overflow-wrap: anywhere }

.events {
  display: grid;
  gap: 0.75rem;
  padding: 0;
  list-style: none;

  li { display: grid; grid-template-columns: auto 1fr; align-items: baseline; gap: 0.6rem; margin: 0 }
  b { font-variant-numeric: tabular-nums }
  .badge { margin: 0.25rem 0.25rem 0 0 }
}

.stage {
  --timeline-columns: 9.5rem minmax(0, 1fr) 8.5rem;

  display: grid;
  grid-template-columns: minmax(0, 1fr);
  gap: 0.25rem;
  transition: background 0.5s;

  

  /* The lights go out. */
  &.dark { --card: #101a30; --secondary: #1f2c49; --border: #2a3858; color: var(--foreground) }

  @media (width < 40rem) { --timeline-columns: 5.5rem minmax(0, 1fr) 7rem; padding-inline: 0.6rem }
}

.events {
  p { margin: 0 }
  .later { color: var(--muted-foreground) }
  .later .badge { filter: grayscale(1) }
}
