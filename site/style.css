@import "stet/look";

@palette { color: #2456c9; gray: cool }

:root {
  --radius: 10px;
  --background: var(--card);
  --good: light-dark(#1f9d63, #3ecf8e);
  --bad: light-dark(#dc4437, #ff7b6e);
}

html, body { background: var(--sidebar) }

.top-bar {
  display: flex;
  align-items: center;
  gap: 0.25rem;
  padding: 0.5rem max(1rem, 50% - 43.5rem);
  background: #14213d;
  color: #fff;

  .home {
    display: flex;
    align-items: center;
    gap: 0.4rem;
    margin-inline-end: auto;
    color: inherit;
    font-weight: 600;
    text-decoration: none;
  }

  img { width: 2rem }
}

.screen {
  display: grid;
  grid-template-columns: minmax(0, 1fr);
  gap: 1.25rem;
  max-width: 90rem;
  margin-inline: auto;
  padding: 1.5rem 1.5rem 5rem;

  @media (width < 40rem) { padding-inline: 0.75rem }
}

.panel {
  padding: 1rem;
  border: 1px solid var(--border);
  border-radius: 12px;
  background: var(--card);

  > h2 { margin-bottom: 0.6rem; font-size: 1rem }
}

[data-verdict] { --verdict: var(--input) }
[data-verdict="meets"] { --verdict: var(--good) }
[data-verdict="misses"] { --verdict: var(--bad) }

/* Each battery keeps one color, on its card, its cords and its row of the timeline. */
:root { --hue: light-dark(#8a93a3, #6f7b91) }
[data-hue="0"] { --hue: light-dark(#d98a00, #fbbf24) }
[data-hue="1"] { --hue: light-dark(#7c4ddb, #b197fc) }
[data-hue="2"] { --hue: light-dark(#0891b2, #3bd4ee) }
[data-hue="3"] { --hue: light-dark(#d6409f, #f783c8) }
[data-hue="4"] { --hue: light-dark(#2f6fed, #74a7ff) }
[data-hue="5"] { --hue: light-dark(#7d8f00, #c0dd45) }

/* The line above the wiring board. */
.board-bar {
  display: flex;
  align-items: center;
  gap: 0.5rem;
  min-height: 2.4rem;
  margin-bottom: 0.25rem;
  padding: 0.2rem 0.3rem 0.2rem 0.75rem;
  border-radius: 8px;
  background: var(--secondary);
  font-size: 0.8125rem;

  > span { flex: 1 }
  &.active { position: sticky; top: 0.5rem; z-index: 2; background: var(--selected) }

  @media (width < 56rem) { min-height: 4.25rem }
}

.wraps { display: block; white-space: normal }
.screen > p { margin: 0 }
