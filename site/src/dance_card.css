/* The lines share their columns, so the first is as wide as the longest word. */
ul { display: grid; grid-template-columns: auto 1fr auto; column-gap: 14px; margin: 0; padding: 0; list-style: none }

.card-line {
  display: grid;
  grid-column: 1 / -1;
  grid-template-columns: subgrid;
  align-items: center;
  margin: 0;
  padding: 6px 0;
  border-top: 1px solid #8e2f4830;
}

.card-line b { color: #8e2f48; font: 700 1.15rem var(--serif); letter-spacing: 0.04em }
.card-line span { font-size: 0.85rem }
.card-line.resting b { color: #75656b; font-weight: 400 }
.card-line button { min-width: 6.6rem; border: 1px solid #8e2f4866; background: none }
.card-line button:hover { background: #8e2f4814 }

footer { padding-top: 6px; text-align: center }
footer button { color: #8e2f48 }

/* A phone has no room for three columns, so the word goes above the names. */
@media (max-width: 479px) {
  ul { grid-template-columns: 1fr auto; column-gap: 8px }
  .card-line button { grid-area: 1 / 2 / 3 }
}
