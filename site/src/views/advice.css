ol, ul { margin: 0; padding: 0; list-style: none }
li, p { margin: 0 }

.moves { display: grid; gap: 0.6rem; outline: none }

.move {
  display: grid;
  gap: 0.4rem;
  padding: 0.75rem;
  border: 1px solid var(--border);
  border-radius: 10px;

  h3 { font-size: 0.875rem; line-height: 1.35; overflow-wrap: anywhere }
  &.previewed { border-color: var(--ring); background: var(--selected) }
}

.outcome b { font-size: 1.1rem }

.cautions {
  color: var(--muted-foreground);
  font-size: 0.8125rem;

  li { display: grid; grid-template-columns: 0.85rem 1fr; gap: 0.35rem }
  :global(svg) { width: 0.85rem; margin-top: 0.1rem }
  &:empty { display: none }
}

.more { margin-top: 0.6rem }
