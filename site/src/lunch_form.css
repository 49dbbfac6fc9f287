form { grid-template-columns: repeat(auto-fit, minmax(8.5rem, 1fr)) }
small { margin: 0 }
.lunch-row { display: grid; grid-template-columns: minmax(0, 1fr) 5.5rem 7.5rem; align-items: end; gap: 0.25rem 0.75rem; padding-top: 0.75rem; border-top: 1px solid var(--border) }
strong { padding-bottom: 0.45rem }
.ran-out { grid-column: 2 / -1 }
strong, .alert { overflow-wrap: anywhere }

@media (max-width: 40rem) {
  .lunch-row { grid-template-columns: repeat(2, minmax(0, 1fr)) }
  strong, .ran-out { grid-column: 1 / -1; padding: 0 }
}
