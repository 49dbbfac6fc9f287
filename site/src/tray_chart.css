.chart { --headroom: 1.5rem; position: relative; display: grid; grid-template-columns: 5.5rem minmax(0, 1fr) }
.plans { display: grid; grid-auto-columns: minmax(0, 1fr); grid-auto-flow: column }
.titles, .plan { display: grid; grid-template-rows: 2.25rem calc(7rem + var(--headroom)) repeat(2, calc(4rem + var(--headroom))); gap: 0 }
.titles span { align-self: center; font-size: 0.85rem; font-weight: 600; line-height: 1.2 }

.profit { --bar: var(--profit) }
.waste { --bar: var(--waste) }
.sellout { --bar: var(--sellout) }

.plan { container-type: inline-size; grid-template-columns: minmax(0, 1fr); align-items: stretch; min-width: 0; padding: 0 0 0.6rem; border-radius: 0.6rem }
.plan:hover { background: var(--muted) }
.plan[aria-pressed="true"] { z-index: 1; background: var(--selected) }

.plan.ruled-out, i.ruled-out { background-image: repeating-linear-gradient(135deg, transparent 0 5px, color-mix(in srgb, var(--foreground) 14%, transparent) 5px 7px) }
.plan.ruled-out .count { color: var(--muted-foreground); text-decoration: line-through }
.plan.ruled-out .bar { opacity: 0.3 }
.key { display: flex; align-items: center; gap: 0.5rem; color: var(--muted-foreground); font-size: 0.85rem }
.key i { flex: none; width: 1.25rem; height: 1.25rem; border: 1px solid var(--border); border-radius: 0.25rem }

.plan .count { display: flex; align-items: end; justify-content: center }
.count b { flex: none; width: 1.75rem; border-radius: 50%; line-height: 1.75rem; text-align: center }
.best b { background: var(--primary); color: var(--primary-foreground) }

.track { position: relative; margin-top: var(--headroom); border-bottom: 1px solid var(--border) }
.bar { position: absolute; inset-inline: 18%; border-radius: 4px 4px 0 0; background: var(--bar); opacity: 0.55 }
.loss { border-radius: 0 0 4px 4px; background: var(--muted-foreground) }
.figure { position: absolute; left: 50%; translate: -50%; color: var(--muted-foreground); font-size: 0.8rem; white-space: nowrap }
[aria-pressed="true"] .bar { opacity: 1 }
[aria-pressed="true"] .figure { display: block; color: var(--foreground); font-weight: 700 }

/* Where the columns are narrow, only the one that's picked has room for its figures. */
@container (max-width: 2.9rem) { .figure { display: none } }
@container (max-width: 1.4rem) { .plan:not(.numbered) b { visibility: hidden } }

.readout { display: grid; padding: 0.75rem 1rem; border-radius: 0.6rem; background: var(--selected) }

@media (prefers-reduced-motion: no-preference) {
  .bar, .figure { transition: height 0.25s, bottom 0.25s }
}

/* On a phone, each row's title moves above its bars. */
@media (max-width: 40rem) {
  .chart { --headroom: 2.9rem; grid-template-columns: minmax(0, 1fr) }
  .titles { position: absolute; z-index: 2; pointer-events: none }
  .titles span { align-self: start; padding-top: 0.6rem }
  .titles .count { visibility: hidden }
}
