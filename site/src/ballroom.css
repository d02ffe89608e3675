svg {
  grid-area: ballroom;
  display: block;
  width: 100%;
  border-radius: 16px;
  box-shadow: 0 0 0 1px var(--gold-line), 0 12px 40px #0006;
  outline: none;
  scroll-margin: 8px;
}

/* In a short window the top of the wall is cropped, so that the form stays in sight. */
@media (min-width: 1000px) {
  svg {
    /* These are as measured: the masthead with the space around it, and the form at its tallest with
       12px above it and 16px below. */
    --height-above: 67px;
    --height-below: calc(12px + 240px + 16px);
    max-height: max(270px, var(--window-height) - var(--height-above) - var(--height-below));
  }
}

@media (max-width: 999px) { svg { max-height: max(46vw, 30dvh) } }

/* On a phone, an empty floor only gets the room that the masthead, the guests and the form leave. */
@media (max-width: 479px) {
  svg.vacant {
    --guests-height: var(--rows) * (var(--portrait-width) * 1.5 + 14px);
    max-height: clamp(15vw, var(--window-height) - var(--frame-height) - var(--guests-height), max(46vw, 30dvh));
  }

  .caption { translate: 0 48px }
}

text { fill: var(--cream); font-family: var(--serif); text-anchor: middle }
.caption { font-size: 22px; font-style: italic }

.kept, .extra { font-size: 16px; font-weight: 700 }
.kept { fill: var(--night) }
.extra { opacity: 0 }
.toy-block { stroke: var(--cream); stroke-width: 1 }
.confetti text { font-size: 17px; font-weight: 700; transform-box: fill-box; transform-origin: center }

@media (prefers-reduced-motion: no-preference) {
  .couple { transition: translate 0.9s ease-in-out, scale 0.9s ease-in-out; animation: arrive 0.4s }
  .kept { animation: close-up 0.9s 1.7s ease-in-out backwards }
  .toy-block { animation: arrive 0.5s 2.1s backwards }
  .extra { animation: drift-away 1.1s ease-in backwards }
  .confetti text { animation: fall 7s linear infinite }
  .swaying { animation: sway 1.2s 2.4s ease-in-out infinite }
  .turning { animation: turn 6s 2.4s ease-in-out infinite }
}

@keyframes arrive { from { opacity: 0 } }
@keyframes fall { 70% { opacity: 1 } to { translate: 24px 400px; rotate: 400deg; opacity: 0 } }
@keyframes close-up { from { translate: var(--start) } 0%, 60% { fill: #ffdc85 } }
@keyframes drift-away { from { opacity: 1 } to { translate: 0 -22px } }

@keyframes sway {
  25% { rotate: 5deg; translate: 0 -4px }
  50% { rotate: 0deg; translate: 0 0 }
  75% { rotate: -5deg; translate: 0 -4px }
}

/* The couple glides to one side, spins like a paper doll, and glides back. */
@keyframes turn {
  20% { translate: 11px -4px; scale: 1 1 }
  30% { translate: 11px -4px; scale: -1 1 }
  70% { translate: -11px -2px; scale: -1 1 }
  80% { translate: -11px -2px; scale: 1 1 }
}
