/* A figure's `color` is its clothes, except around the hair, where it's the hair's old color. */
.sitter { display: block; width: 100%; overflow: visible }
path { stroke-linecap: round; stroke-linejoin: round }

.shadow { fill: #0004 }
.chair-frame { fill: none; stroke: #b98a45; stroke-width: 3.5 }
.chair-back { fill: #7c2b43; stroke: #b98a45; stroke-width: 2.5 }

.cloth { fill: currentColor }
.sleeve { fill: none; stroke: color-mix(in srgb, currentColor 82%, #241428); stroke-width: 7 }
.trousers { fill: none; stroke: color-mix(in srgb, currentColor 42%, #241428); stroke-width: 10 }
.shoes { stroke: #1c1118; stroke-width: 6 }
.shirt { fill: #fff8ea }
.hem { fill: none; stroke: #fff8ea; stroke-width: 1.6; stroke-dasharray: 0.1 3.5 }
.pearls { fill: none; stroke: #fff8ea; stroke-width: 2.8; stroke-dasharray: 0.1 3.4 }
.cane { fill: none; stroke: #e3c48c; stroke-width: 2.4 }
.hat { fill: #4a4158 }

.hair { fill: #dedae4 }
.mustache { fill: #f4f1f6 }
.brows { stroke: #f4f1f6; stroke-width: 2 }
.ink { fill: #2a1a22 }
.cheek { fill: #e8586055 }
.line { fill: none; stroke: #4a2224; stroke-width: 1.3 }
.crease { fill: none; stroke: #4a222466; stroke-width: 0.9 }
.lens { fill: #fff3; stroke: #463238; stroke-width: 1.1 }
.young { opacity: 0 }

.occupant { transition: opacity 0.5s }
.occupant.away { opacity: 0 }

/* A dancer ends up as a child. The animations below only show how they got there. */
.dancer .shrinking { scale: 0.74 }
.dancer .sinking { translate: 0 16px }
.dancer .hair { fill: currentColor }
.dancer .aged { opacity: 0 }
.dancer .young { opacity: 1 }

@media (prefers-reduced-motion: no-preference) {
  .dancer :is(.shrinking, .sinking) { animation: grow-down 1.4s 1s ease-in-out backwards }
  .dancer .hair { animation: from-gray 1.4s 1s backwards }
  .dancer .aged { animation: fade-out 1.4s 1s backwards }
  .dancer .young { animation: fade-in 1.4s 1s backwards }
  .kicking { transform-origin: -7px -34px; animation: kick 0.6s 2.4s ease-in-out infinite alternate }
  .swishing { transform-origin: 0 -42px; animation: swish 0.6s 2.4s ease-in-out infinite alternate }

  .nodding {
    transform-origin: 0 12px;
    animation: nod 3.6s var(--offbeat, 0s) ease-in-out infinite alternate;
  }
}

@keyframes nod { from { rotate: -4deg } to { rotate: 4deg } }
@keyframes grow-down { from { scale: 1; translate: 0 0 } }
@keyframes from-gray { from { fill: #dedae4 } }
@keyframes fade-out { from { opacity: 1 } }
@keyframes fade-in { from { opacity: 0 } }
@keyframes kick { to { rotate: 28deg } }
@keyframes swish { to { transform: skewX(-12deg) } }
