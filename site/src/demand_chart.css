.plot { margin-inline: 0.5rem }
.bars, .axis, .past { position: relative }
.bars { display: flex; height: 11rem; padding-top: 2rem; border-bottom: 1px solid var(--input) }
.bin { display: flex; flex: 1; flex-direction: column; justify-content: end; padding-inline: 1px }
.covered { background: var(--profit) }
.short { background: var(--sellout) }

.cooked { position: absolute; inset-block: 0; width: 2px; margin-left: -1px; background: var(--foreground) }
.cooked span { position: absolute; padding: 0.1rem 0.5rem; border-radius: 0 4px 4px 0; background: inherit; color: var(--card); font-size: 0.8rem; font-weight: 600; white-space: nowrap }
.flipped span { right: 0; border-radius: 4px 0 0 4px }

.axis { height: 1.6rem; color: var(--muted-foreground); font-size: 0.8rem }
.axis span, .past .day { position: absolute; top: 0.25rem; translate: -50% }

.past { height: 2.1rem; border-radius: 0.5rem; background: var(--muted) }
.past .sold-out { top: 1.1rem; translate: 0 }
i { width: 0.75rem; height: 0.75rem; border-radius: 2px }
.day { border-radius: 50%; background: var(--muted-foreground); opacity: 0.65 }
.sold-out { width: 1.2rem; border-radius: 0; background: var(--sellout); opacity: 1; clip-path: polygon(0 32%, 50% 32%, 50% 0, 100% 50%, 50% 100%, 50% 68%, 0 68%) }

.legend { display: flex; flex-wrap: wrap; gap: 0.3rem 1.5rem; margin: 0; padding: 0; font-size: 0.85rem }
.legend li { display: flex; align-items: center; gap: 0.4rem; margin: 0 }

.chances { columns: 18rem; padding: 0; list-style: none }
.chances li { margin: 0 }

@media (prefers-reduced-motion: no-preference) {
  .bin div, .cooked { transition: height 0.25s, left 0.25s }
}
