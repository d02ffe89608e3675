.help { width: min(34rem, 100vw - 24px); border: 1px solid var(--gold-line); background: var(--desk); color: var(--cream) }
h2 { outline: none; color: var(--gold); font-size: 1.5rem; font-style: italic }
p { margin: 0 0 12px; color: inherit }
ul { display: grid; gap: 8px; margin: 12px 0 0; padding-inline-start: 1.1em }
li { margin: 0 }
b { color: var(--gold) }
