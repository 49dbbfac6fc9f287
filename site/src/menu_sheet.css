/* A long list of dishes has to scroll with the page. */
.settings { position: static }

/* The list follows the plan in one column. In two, it joins today's fields as one panel. */
@media not (max-width: 62rem) {
  .planner { grid-template-rows: auto 1fr; row-gap: 0 }
  .results { grid-area: 1 / 2 / span 2 }
  .settings:first-child { padding-bottom: 1.75rem; border-bottom: 0; border-end-start-radius: 0; border-end-end-radius: 0 }
  .choices { padding-top: 0; border-top: 0; border-start-start-radius: 0; border-start-end-radius: 0 }
}

.date { color: var(--foreground); font-weight: 600 }

.totals { display: grid; gap: 0.5rem; padding: 1.25rem 1.5rem; border-radius: 0.9rem; background: var(--selected) }
dl { display: flex; flex-wrap: wrap; gap: 0.75rem 3rem; margin: 0 }
dt { color: var(--muted-foreground); font-size: 0.85rem }
dd { margin: 0; font-size: 1.6rem; font-weight: 600 }
p { overflow-wrap: anywhere }

@media (max-width: 40rem) {
  .totals { padding: 1rem }
  dl { column-gap: 1.25rem }
}

/* As a tick changes the plan above the list, the browser should hold the list still. */
@media (max-width: 62rem) {
  .results, .settings:first-child:not(:focus-within) { overflow-anchor: none }
}
