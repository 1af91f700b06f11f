/* It's outlined, so that it isn't taken for a status. */
.sample-mark {
  padding: 0.05rem 0.35rem;
  border: 1px dashed var(--muted-foreground);
  border-radius: 6px;
  color: var(--muted-foreground);
  font-size: 0.75rem;
  font-weight: 500;
}
