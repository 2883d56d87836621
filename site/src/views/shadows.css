.sweep { fill: #3b3560; opacity: 0.075 }

.shadow { fill: #262447; opacity: 0.72 }
.disc { fill-opacity: 0.3 }
.shadow[data-motion="still"] .disc { fill-opacity: 0.05 }

.blades { animation: turn 4s linear infinite }
.blades[data-motion="slowing"] { animation-duration: 14s }
.blades[data-motion="still"] { animation-duration: 14s; animation-play-state: paused }

@keyframes turn {
  to { rotate: 360deg }
}

@media (prefers-reduced-motion: reduce) {
  .blades { animation: none }
}
