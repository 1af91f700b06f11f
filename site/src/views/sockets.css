.plug, .outlet {
  position: absolute;
  display: grid;
  place-content: center;
  width: 20px;
  height: 20px;
  min-height: 0;
  margin-top: -11px;
  padding: 0;
  border: 1.5px solid var(--input);
  background: var(--card);
  color: var(--muted-foreground);
  font-size: 0.65rem;
  font-weight: 700;
  line-height: 1;
  text-transform: uppercase;
}

.plug {
  left: -10px;
  border-color: var(--card);
  border-radius: 9px 3px 3px 9px;
  background: var(--muted-foreground);
  color: var(--card);
  cursor: grab;

  :global(svg) { width: 12px; rotate: -90deg }
  &.loose { background: var(--bad) }
  &:hover, &[aria-pressed="true"] { background: var(--ring) }
}

.outlet {
  right: -10px;
  border-color: var(--hue);
  border-radius: 50%;

  &.surge { --hue: var(--input); border-radius: 4px }
  &.taken { background: color-mix(in srgb, var(--hue) 40%, var(--card)); color: var(--foreground) }
  &.open { border-color: var(--ring); box-shadow: 0 0 0 2px color-mix(in srgb, var(--ring) 40%, transparent) }
  &.swappable { border: 2px dashed var(--ring); background-clip: padding-box }
  &.open:hover, &.swappable:hover { background: var(--ring); color: var(--card) }
}

/* The line about the plug in hand lies over the hint, and takes no room of its own. It grows upward,
   so that the outlets stay under the pointer however long its names are. The hint's margin makes way
   for the extra gap in the panel's grid. */
.board-bar.covered { margin-bottom: 0; visibility: hidden }
.board-bar.active { align-self: end; margin-top: -100vh; overflow-wrap: anywhere }
