.comparison { display: block; width: 100%; max-width: 500px; margin: 0 auto }
text { font-family: var(--serif); text-anchor: middle }

.blank { fill: none; stroke: #ffffff40; stroke-dasharray: 5 5 }
.invitation { fill: var(--haze); font-size: 18px; font-style: italic }

.tile rect { fill: var(--cream); transition: fill 0.15s }
.tile text { fill: var(--night); font-size: 24px; font-weight: 700; transition: fill 0.15s }
.tile.unshared rect { fill: #ffffff14 }
.tile.unshared text { fill: #a890b1 }
.tile.lit rect { fill: var(--gold) }
.tile.lit text { fill: var(--night) }

.thread { fill: none; stroke: var(--gold); stroke-width: 2.5 }

/* A contrast theme changes what's behind a picture, but not the picture's own colors. */
@media (forced-colors: active) {
  .tile rect, .tile text { transition: none }
  .blank, .thread { stroke: CanvasText }
  .invitation, .tile text, .tile.unshared text { fill: CanvasText }
  .tile rect { fill: Canvas; stroke: CanvasText }
  .tile.unshared rect { fill: Canvas; stroke: none }
  .tile.unshared text { font-weight: 400 }
  .tile.lit rect { fill: Highlight }
  .tile.lit text { fill: HighlightText }
}
