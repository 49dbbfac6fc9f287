/* A long list of dishes has to scroll with the page. */
.settings { position: static }

.date { color: var(--foreground); font-weight: 600 }

.totals { display: grid; gap: 0.5rem; padding: 1.25rem 1.5rem; border-radius: 0.9rem; background: var(--selected) }
dl { display: flex; flex-wrap: wrap; gap: 0.75rem 3rem; margin: 0 }
dt { color: var(--muted-foreground); font-size: 0.85rem }
dd { margin: 0; font-size: 1.6rem; font-weight: 600 }
p { overflow-wrap: anywhere }

@media (max-width: 40rem) {
  .totals { padding: 1rem }
  dl { column-gap: 1.25rem }
}
