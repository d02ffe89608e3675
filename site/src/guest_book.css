.opener { gap: 6px; padding-inline: 10px; color: var(--gold); font: italic 1.05rem var(--serif) }

/* It's the dance card's paper, in a binding. Only the nights scroll, unless the window is very low. */
.book {
  display: flex;
  flex-direction: column;
  gap: 6px;
  width: min(41rem, 100vw - 16px);
  max-width: none;
  max-height: calc(100dvh - 16px);
  padding: 10px clamp(8px, 2.5vw, 22px) 12px;
  border: 4px solid var(--ink);
  border-inline-start-width: clamp(6px, 2vw, 14px);
  border-radius: 4px 14px 14px 4px;
  background: var(--cream);
  color: var(--paper-text);
}

.book > * { flex: none; margin: 0 }
header { display: grid; grid-template-columns: 1fr auto 1fr; align-items: center }
header button { justify-self: end }
h2 { grid-column: 2; margin: 0; color: var(--ink); font-size: 1.5rem; font-style: italic }

.book :global([role="tablist"]) { flex: none; justify-content: space-evenly; gap: 0; margin: 0 }
.book :global([role="tab"]) { padding-inline: 0; font: 700 clamp(0.72rem, 3.6vw, 1rem) var(--serif) }

.tally { max-width: none; color: inherit; font: italic 1.05rem var(--serif); text-align: center }
.book > .page { flex: 0 1 auto; min-height: 120px; padding: 0; overflow-y: auto }

.nights { display: grid; grid-template-columns: repeat(10, minmax(0, 1fr)); gap: 5px; padding: 9px 5px 5px }
@media (max-width: 599px) { .nights { grid-template-columns: repeat(5, minmax(0, 1fr)) } }

.night {
  position: relative;
  display: grid;
  place-content: center;
  justify-items: center;
  gap: 0;
  height: 44px;
  padding: 0;
  border: 1px dotted var(--ink-line);
  border-radius: 6px;
  color: var(--paper-muted);
  cursor: pointer;
  scroll-margin: 12px;
}

.night b { font: 400 1rem / 1.15 var(--serif) }
.night.is-begun { border: 1px dashed var(--ink); color: var(--paper-text) }
.night.is-finished { border: 1px solid var(--ink); background: color-mix(in srgb, var(--ink) 9.4%, transparent); color: var(--ink) }
.night.is-finished b { font-weight: 700 }
.night.is-starred { background: var(--gold); color: #5c1a2d }
.night[aria-current="true"] { box-shadow: 0 0 0 2px var(--night) }
.night:focus-visible { outline: 2px solid var(--ink); outline-offset: 3px }
@media (hover: hover) { .night:hover { border: 1px solid var(--night) } }

.tonight {
  position: absolute;
  top: -8px;
  left: 50%;
  z-index: 1;
  translate: -50%;
  padding: 0 4px;
  border-radius: 6px;
  background: var(--night);
  color: var(--cream);
  font-size: 0.62rem;
  line-height: 1.3;
}

.sign { display: flex; align-items: center; gap: 1px; height: 15px; font-size: 0.85rem; line-height: 1 }
.sign :global(svg), .legend :global(svg) { width: 13px; height: 13px }

.legend { display: flex; flex-wrap: wrap; justify-content: center; gap: 0 14px; padding: 0; font-size: 0.78rem; list-style: none }
.legend li { display: flex; align-items: center; gap: 4px; margin: 0 }

/* In a contrast theme, the browser leaves tonight's colors to us. */
@media (forced-colors: active) {
  .night[aria-current="true"] { outline-color: CanvasText; background: Highlight; color: HighlightText }
}
