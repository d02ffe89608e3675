.brass { fill: none; stroke: #c99a4b; stroke-width: 2.2; stroke-linecap: round }
.seam { stroke: #2c162040 }

@media (prefers-reduced-motion: no-preference) {
  .halo { animation: twinkle 2.4s ease-in-out infinite alternate }
  .halo:nth-of-type(4n + 1) { animation-delay: -2.4s }
}

@keyframes twinkle { to { opacity: 0.35 } }
