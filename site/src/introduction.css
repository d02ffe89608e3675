.entry { display: flex; gap: 8px; width: 100%; max-width: 470px; margin: 0 auto }
.entry button { min-height: 44px; padding-inline: 16px; font-size: 1rem }

input {
  flex: 1;
  width: 0;
  min-height: 44px;
  background: var(--night);
  color: var(--gold);
  font: 700 1.25rem var(--serif);
  letter-spacing: 0.12em;
  text-align: center;
  text-transform: uppercase;
}

input::placeholder { color: var(--haze); font: italic min(1rem, 4.2vw) var(--serif); letter-spacing: 0; text-transform: none }

.remarks { min-height: 2.7em; font-size: 0.95rem; line-height: 1.35; text-align: center }
.remarks p { max-width: none; margin: 0; text-wrap: balance }
.hint-news { color: #9fe0d8 }
.glad-news { color: var(--gold) }
.sorry-news, .stuck { color: var(--rose) }

@media (max-width: 999px) {
  .entry button { padding-inline: 10px }
  .remarks { font-size: 0.85rem }
}
