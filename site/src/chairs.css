.chairs { display: grid; gap: 6px; align-content: center; margin: 0; padding: 0; list-style: none }
li { margin: 0 }
li:nth-child(2n) { --offbeat: -2.5s }
li:nth-child(3n) { --offbeat: -1.2s }

.guest {
  display: grid;
  grid-template-columns: 60px 1fr;
  align-items: center;
  gap: 0 10px;
  width: 100%;
  padding: 4px 8px;
  border: 1.5px solid transparent;
  border-radius: 14px;
  background: #ffffff0b;
  color: var(--cream);
  text-align: start;
  cursor: pointer;
  transition: background 0.15s, border-color 0.15s;
}

@media (hover: hover) { .guest:hover { background: #ffffff1c } }
.guest.dancing { background: none; border-color: #ffffff12 }
.guest.carrier { border-color: var(--gold); border-style: dashed }
.guest[aria-pressed="true"] { border: 1.5px solid var(--gold); background: #f5c66226 }

.card-text { display: grid }
small { color: var(--haze); font-size: 0.75rem; line-height: 1.2; white-space: nowrap }

.name { font: 700 clamp(1rem, 1.5vw, 1.2rem) / 1.3 var(--serif); letter-spacing: 0.05em; white-space: nowrap }
.name span { transition: color 0.2s, opacity 0.9s }
.name .marked { color: var(--gold); text-decoration: underline 2px; text-underline-offset: 0.14em }
.dancing:not(.carrier) .name .marked { color: var(--rose); text-decoration: none }
.dancing:not(.carrier) .name span:not(.marked) { opacity: 0.5 }

@media (min-width: 1000px) {
  .roomy { gap: 12px }
  .roomy .guest { grid-template-columns: 1fr; justify-items: center; padding: 10px 8px; text-align: center }
  .roomy .portrait { width: 92px; margin-bottom: 6px }
  .roomy small { min-height: 1.2em }
  .roomy .name { font-size: 1.5rem }
}

@media (min-width: 1000px) and (max-height: 720px) {
  .guest { grid-template-columns: 46px 1fr }
  .roomy .portrait { width: 64px }
}

@media (max-width: 999px) {
  /* The keyboard's focus shouldn't end up behind the desk. That's tallest as the ending with Undo's
     corner, which measures 289px on a phone 320px wide. The rest allows for a further line or so. */
  .guest { scroll-margin-bottom: calc(289px + 36px) }
  .chairs { align-content: start }
  .guest { grid-template-columns: var(--portrait-width) 1fr; gap: 0 5px; padding: 3px 5px; border-radius: 10px }
  .name { font-size: clamp(0.7rem, 3.5vw, 1.2rem); letter-spacing: 0.02em }
  small { font-size: clamp(0.6rem, 2.8vw, 0.75rem) }
}

/* In a contrast theme, the browser leaves a pressed button's colors to us. No letter is dimmed. */
@media (forced-colors: active) {
  .guest, .name span { transition: none }
  .guest[aria-pressed="true"] { border-color: Highlight; outline-color: CanvasText; background: Highlight; color: HighlightText }
  .guest[aria-pressed="true"] .card-text :is(.name span, small) { color: inherit }
  .dancing:not(.carrier) .name span:not(.marked) { font-weight: 400; opacity: 1 }
}
