/* A change can be made far down the page, so the notices stay in sight. */
.unstored { position: sticky; top: 0; z-index: 10; display: grid; gap: 0.5rem; padding-block: 0.5rem; background: var(--paper) }
.alert { display: flex; flex-wrap: wrap; align-items: center; gap: 0.5rem 1rem; margin: 0 }
p { flex: 1 1 20rem; margin: 0 }
