.timeline {
  position: relative;
  display: grid;
  grid-template-columns: var(--timeline-columns);
  gap: 2px 0.75rem;
  padding-block: 0.9rem 1.2rem;
  font-size: 0.8125rem;
}

.line { display: grid; grid-column: 1 / -1; grid-template-columns: subgrid; align-items: center }
.name { overflow: hidden; text-overflow: ellipsis; white-space: nowrap }
.figure { text-align: end; white-space: nowrap; font-variant-numeric: tabular-nums }
.marks + .line { font-weight: 700 }

.service {
  .track { height: 0.6rem; border-radius: 3px; background: var(--secondary) }
  i { display: block; min-width: 3px; height: 100%; border-radius: 3px; background: var(--verdict); transition: width 0.3s }
  &.down { color: var(--destructive) }
}

.lane .name { padding-inline-start: 0.75rem }

.battery {
  color: var(--muted-foreground);

  .track { width: 100%; height: 1.05rem; overflow: visible }
  polygon { fill: var(--hue); fill-opacity: 0.35; stroke: var(--hue); vector-effect: non-scaling-stroke }
}

.marks {
  position: absolute;
  inset: 0;
  grid-column: 2 / 3;
  color: var(--muted-foreground);
  font-size: 0.7rem;
  white-space: nowrap;

  span { position: absolute; bottom: 0 }
}

.tick { padding-left: 3px; border-left: 1px solid var(--input); line-height: 1.2 }

.marks .target, .marks .playhead { top: 0; bottom: 1rem }
.target { border-left: 1.5px dashed var(--foreground) }
.target b { padding-left: 4px; color: var(--foreground); vertical-align: top; line-height: 1 }
.playhead { margin-left: -1px; border-left: 2px solid var(--primary-text) }

@media (width < 40rem) {
  .timeline { font-size: 0.75rem; column-gap: 0.4rem }
  .tick:nth-child(3n + 2), .tick:nth-child(3n) { display: none }
}
