.scroller { overflow-x: auto; padding: 2px }
.board { position: relative; margin-inline: auto; user-select: none }

svg { position: absolute; inset: 0; width: 100%; height: 100%; overflow: visible }
path { fill: none; stroke-linecap: round; vector-effect: non-scaling-stroke }

.wire {
  path { stroke: var(--hue); stroke-width: 3; transition: stroke 0.3s, opacity 0.3s }
  .current { display: none }

  &[data-feed="dead"] path { stroke-width: 1.5; stroke-dasharray: 2 5; opacity: 0.7 }
}

.item {
  position: absolute;
  display: grid;
  grid-template-columns: minmax(0, 1fr);
  align-items: center;
  border: 1px solid color-mix(in srgb, var(--hue) 65%, transparent);
  border-radius: 9px;
  background: color-mix(in srgb, var(--hue) 6%, var(--card));
  transition: background 0.3s, color 0.3s;

  &.off { --hue: var(--input); border-style: dashed; background: none; color: var(--muted-foreground) }
}

/* Sparks run along each cord that a battery is feeding. */
.is-cut [data-feed="battery"] .current {
  display: inline;
  stroke: #fff;
  stroke-width: 2;
  stroke-dasharray: 3 21;

  @media (prefers-reduced-motion: no-preference) { animation: flow 0.8s linear infinite }
}

@keyframes flow { to { stroke-dashoffset: -24 } }

.wire.marked path:first-child { stroke-width: 6; filter: drop-shadow(0 0 4px var(--hue)) }
.wire.lifted { opacity: 0.25 }
.in-hand { stroke: var(--ring); stroke-width: 3 }

.edit {
  position: absolute;
  inset: -1px;
  border-radius: inherit;
  background: none;

  &:enabled:hover { outline: 2px solid var(--hue) }
  &:disabled { cursor: default }
}
