/* The lines share their columns, so the first is as wide as the longest word. */
ul { display: grid; grid-template-columns: auto 1fr auto; column-gap: 14px; margin: 0; padding: 0; list-style: none }

.card-line {
  display: grid;
  grid-column: 1 / -1;
  grid-template-columns: subgrid;
  align-items: center;
  margin: 0;
  padding: 6px 0;
  border-top: 1px solid color-mix(in srgb, var(--ink) 18.8%, transparent);
}

.card-line b { color: var(--ink); font: 700 1.15rem var(--serif); letter-spacing: 0.04em }
.card-line span { font-size: 0.85rem }
.card-line.resting b { color: #75656b; font-weight: 400 }
.card-line button { min-width: 6.6rem; border: 1px solid var(--ink-line); background: none }
.card-line button:hover { background: color-mix(in srgb, var(--ink) 7.8%, transparent) }

footer { padding-top: 6px; text-align: center }
footer button { color: var(--ink) }

/* A phone has no room for three columns, so the word goes above the names. */
@media (max-width: 479px) {
  ul { grid-template-columns: 1fr auto; column-gap: 8px }
  .card-line button { grid-area: 1 / 2 / 3 }
}
