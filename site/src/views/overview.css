.lead {
  display: flex;
  flex-wrap: wrap;
  align-items: end;
  justify-content: space-between;
  gap: 1rem;
  padding-block: 1rem 0.25rem;

  h1 { font-size: clamp(1.5rem, 3vw, 2.1rem); letter-spacing: -0.02em }
}

.controls { display: flex; align-items: end; gap: 0.75rem }
.target { width: 9rem }
.row-link { font-weight: 600 }
.after, .lanes { white-space: nowrap }

/* The Status filter's tallies are of all the rows, and would add the samples to real stores. */
.mixed :global([popover] label > small) { display: none }

.runtime {
  display: flex;
  align-items: center;
  gap: 0.75rem;

  b { width: 5rem; text-align: end; font-variant-numeric: tabular-nums }
}

.track {
  position: relative;
  width: clamp(7rem, 14vw, 14rem);
  height: 0.75rem;
  border-radius: 3px;
  background: var(--secondary);

  i { position: absolute; inset: 0 auto 0 0; min-width: 3px; border-radius: 3px }
  .now { background: var(--verdict) }

  .gain {
    background: repeating-linear-gradient(120deg, var(--good) 0 2px, transparent 2px 5px);
    opacity: 0.7;
  }

  &::after {
    content: "";
    position: absolute;
    inset: -0.35rem auto -0.35rem 50%;
    border-left: 2px solid var(--foreground);
  }
}

@media (width < 40rem) {
  .runtime b { text-align: start }
}

@media (width >= 40rem) {
  .runtime { justify-content: end; min-height: 2.25rem }
}
