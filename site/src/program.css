nav { display: flex; flex-wrap: wrap; align-items: center; justify-content: center; gap: 2px 14px }
nav :global([role="tab"]) { height: auto; padding-block: 4px }

.occasion { display: grid; font: 700 1rem / 1.15 var(--serif); text-align: center }
.occasion small { color: var(--haze); font: 400 0.7rem / 1.3 var(--font-sans) }

.stepper { display: flex; align-items: center }
.night-number { min-width: 4.4em; text-align: center; font: italic 1.05rem var(--serif) }

@media (max-width: 999px) {
  nav { order: 1; width: 100% }
  nav :global([role="tablist"]) { gap: 3.5vw }
  .occasion { font-size: clamp(0.75rem, 3.6vw, 1rem) }
}

/* In a contrast theme, the selected tab has colors of its own. */
@media (forced-colors: active) { .occasion small { color: inherit } }
