ol { display: grid; grid-template-columns: repeat(3, 1fr); margin: 0; padding: 1.75rem 1.5rem 1.25rem; border-radius: 0.9rem; background: var(--paper); list-style: none }
li { position: relative; display: grid; align-content: start; gap: 0.15rem; margin: 0; padding: 1rem 1rem 0 0; border-top: 3px solid var(--profit) }
li::before { content: ""; position: absolute; top: -9px; left: 0; width: 15px; height: 15px; border-radius: 50%; background: var(--profit) }

/* The backup is in the oven during the second step. */
li:nth-child(2) { border-top-style: dotted }

article { display: grid; gap: 0.6rem; break-inside: avoid }
h3 { margin: 0; overflow-wrap: anywhere }
h3 span { font-weight: 400 }
.no-backup { display: grid; gap: 0.15rem; padding: 1.25rem 1.5rem; border-radius: 0.9rem; background: var(--paper) }

small { font-weight: 600; letter-spacing: 0.06em; text-transform: uppercase; color: var(--muted-foreground) }
strong { font-size: 1.2rem }

dl { display: grid; grid-template-columns: repeat(auto-fit, minmax(9rem, 1fr)); gap: 1rem }
dt, .before { color: var(--muted-foreground); font-size: 0.85rem }
dd { margin: 0 }
.after { font-size: 1.5rem; font-weight: 600 }
.alternative { padding: 0.75rem 1rem; border-radius: 0.6rem; background: var(--selected) }

@media (max-width: 40rem) {
  ol { grid-template-columns: 1fr; padding-block: 1.25rem }
  li { padding: 0 0 1.25rem 1.25rem; border-top-width: 0; border-left: 3px solid var(--profit) }
  li:nth-child(2) { border-left-style: dotted }
  li:last-child { padding-bottom: 0 }
  li::before { top: 0; left: -9px }
}
