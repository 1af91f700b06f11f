.player {
  display: grid;
  grid-template-columns: var(--timeline-columns);
  align-items: center;
  gap: 0.25rem 0.75rem;
}

/* The thumb's middle has to reach both ends of the tracks below it. */
input { width: calc(100% + 16px); max-width: none; margin-inline: -8px }

.clock {
  display: flex;
  align-items: center;
  justify-content: end;
  gap: 0.15rem;

  b { font-size: 1.1rem; font-variant-numeric: tabular-nums }
}

@media (width < 40rem) {
  .player { grid-template-columns: auto 1fr }
  input { grid-area: 2 / 1 / 3 / 3; width: 100%; margin: 0 }
}
