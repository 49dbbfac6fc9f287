.rack { display: grid; grid-template-columns: repeat(5, minmax(0, 1fr)); gap: 0.5rem }
.crowded { grid-template-columns: repeat(8, minmax(0, 1fr)); gap: 0.25rem }

.tray, .shelf { box-sizing: border-box; width: 100%; height: auto; aspect-ratio: 5 / 4; border-radius: 12% / 15% }
.tray { padding: 5%; border: 2px solid #b4c4bc; background: #0f2c22; animation: slide-in 0.3s }
.shelf { border: 1px dashed #ffffff45 }
.taken { border-style: solid; background: #ffffff2b }

circle { fill: #f5b942; stroke: #f5b94260; stroke-width: 0.5 }
figcaption { margin-top: 0.6rem; color: inherit; font-size: 0.8rem; opacity: 0.8 }

@media (prefers-reduced-motion: no-preference) {
  @keyframes slide-in { from { opacity: 0; translate: 0 0.5rem } }
}
