ul { margin: 0; padding: 0; list-style: none }

.card-line {
  display: grid;
  grid-template-columns: 5.2em 1fr auto;
  align-items: center;
  gap: 8px;
  margin: 0;
  padding: 6px 0;
  border-top: 1px solid #8e2f4830;
}

.card-line b { color: #8e2f48; font: 700 1.15rem var(--serif); letter-spacing: 0.04em }
.card-line span { font-size: 0.85rem }
.card-line.resting b { color: #75656b; font-weight: 400 }
.card-line button { min-width: 6.6rem; border: 1px solid #8e2f4866; background: none }
.card-line button:hover { background: #8e2f4814 }

footer { padding-top: 6px; text-align: center }
footer button { color: #8e2f48 }
