.finale { justify-items: center; text-align: center }
.finale h2 { margin: 4px 0 0; outline: none; color: var(--gold); font-size: clamp(1.4rem, 5vw, 2.1rem); font-style: italic }
.finale p { margin: 0 }
.finale .result { color: var(--gold); font: italic 1.05rem var(--serif) }
.uncopied { padding: 6px 10px; border-radius: 8px; background: var(--night); font-size: 0.85rem; white-space: pre-line; overflow-wrap: anywhere; user-select: all }
.finale .row { justify-content: center; margin-block: 4px 8px }
.finale button { min-height: 42px; padding-inline: 14px }

ol { margin: 0; padding-inline-start: 1.4em }
li { margin: 0; padding: 5px 0 }
li b { color: var(--ink); font-family: var(--serif); letter-spacing: 0.03em }
.flames { display: block; color: var(--paper-muted); font-size: 0.8rem }
