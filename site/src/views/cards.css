.supply {
  display: grid;
  gap: 0.3rem;
  padding: 0 0.9rem;

  b { display: flex; align-items: center; gap: 0.35rem; min-width: 0; line-height: 1.2 }
  b span { max-height: 2.4em; overflow: hidden; overflow-wrap: anywhere }
  :global(svg) { flex: none; color: var(--hue) }
}

b { font-size: 0.8125rem; font-weight: 600 }
small { color: var(--muted-foreground); font-size: 0.75rem }
.reading, .gauge, .lasts { font-variant-numeric: tabular-nums }

.gauge {
  position: relative;
  height: 1.35rem;
  overflow: hidden;
  border: 1.5px solid var(--hue);
  border-radius: 5px;
  font-size: 0.75rem;
  font-weight: 600;

  i { position: absolute; inset: 0 auto 0 0; background: var(--hue); opacity: 0.35 }
  span { position: absolute; inset: 0; display: grid; place-content: center }
}

.device {
  display: flex;
  align-items: center;
  gap: 0.5rem;
  padding: 0 0.5rem 0 1rem;

  div { display: grid; flex: 1; min-width: 0; line-height: 1.25 }
  b, small { overflow: hidden; text-overflow: ellipsis; white-space: nowrap }
  :global(svg) { flex: none }
}

.lasts {
  padding: 0.1rem 0.35rem;
  border-radius: 5px;
  color: var(--muted-foreground);
  font-size: 0.75rem;
  font-weight: 600;
  white-space: nowrap;

  [data-verdict="meets"] > & { background: var(--success-soft); color: var(--success) }
  [data-verdict="misses"] > & { background: var(--destructive-soft); color: var(--destructive) }
}

.notes { display: grid; line-height: 1.25 }
.health { color: var(--warning) }
