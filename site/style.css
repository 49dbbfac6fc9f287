@import "stet/look";

@palette { color: #1f6f50; gray: warm }

:root {
  --font-heading: "Iowan Old Style", Charter, Georgia, serif;
  --font-size: 0.95rem;
  --paper: light-dark(#f7f2e7, #151412);

  /* Each of these keeps its meaning in every chart. */
  --profit: light-dark(#23805b, #58c296);
  --waste: light-dark(#d3941c, #e9b44c);
  --sellout: light-dark(#cb452b, #f2836b);
}

html { background: var(--paper); overflow-wrap: break-word }
h2 { margin: 0; font-family: var(--font-heading); overflow-wrap: anywhere }
dialog > h2 + p { margin-top: 0.5rem }

.page { display: grid; grid-template-columns: minmax(0, 1fr); gap: 1.25rem; max-width: 80rem; margin: auto; padding: 1.5rem 1.5rem 4rem }

.masthead { display: flex; align-items: center; gap: 0.9rem }
.masthead > svg { flex: none; width: 2.75rem; height: 2.75rem; color: var(--primary-text) }
.masthead h1 { font-size: clamp(1.4rem, 4vw, 1.9rem) }

/* The tabs wrap, except on a narrow screen, where each leaves room to click its neighbors. */
#dishes { flex-wrap: wrap; row-gap: 0 }
#dishes [role="tab"] { flex: none; min-width: 2rem; max-width: calc(100% - 7rem) }
#dishes [role="tab"] span { overflow: hidden; text-overflow: ellipsis }

.planner { margin-top: 1.25rem; display: grid; grid-template-columns: 19rem minmax(0, 1fr); align-items: start; gap: 1.25rem }
.results { display: grid; grid-template-columns: minmax(0, 1fr); gap: 1.25rem }

.panel {
  display: grid;
  grid-template-columns: minmax(0, 1fr);
  gap: 1.25rem;
  padding: 1.5rem;
  border: 1px solid var(--border);
  border-radius: 1.25rem;
  background: var(--card);
}

.panel h2 { font-size: 1.4rem }
.panel > * { margin: 0 }
.panel > header { display: flex; flex-wrap: wrap; align-items: center; justify-content: space-between; gap: 0.75rem }
.panel tr:not(:hover) { --row-background: var(--card) }
.panel thead th { background: var(--card) }
.panel details { margin-block: -0.5rem; border: 0 }
.settings { position: sticky; top: 1rem; gap: 1.75rem; padding: 1.25rem }

/* The notice of unstored changes holds the top of the window, and mustn't cover a field. */
html:has(.unstored) { scroll-padding-top: 12rem }
.page:has(.unstored) .settings { position: static }

.fields { display: grid; grid-template-columns: repeat(2, minmax(0, 1fr)); align-content: start; gap: 0.75rem }
.fields > :not(label), .fields .lead { grid-column: 1 / -1 }
.fields > header { display: flex; align-items: center; justify-content: space-between }
.menu-fields { display: grid; grid-template-columns: minmax(0, 1fr) 5.5rem; align-items: end; gap: 0.75rem }
.menu-fields > :first-child { padding-bottom: 0.45rem; overflow-wrap: anywhere }
.unused { color: var(--muted-foreground) }
.in-a-row { grid-template-columns: repeat(auto-fit, minmax(max(8rem, 18%), 1fr)); padding-top: 1.25rem; border-top: 1px solid var(--border) }
.lead input { height: 3.25rem; font-size: 1.75rem; font-weight: 600 }
.input input { width: 100%; min-width: 0; appearance: textfield }
.input input::-webkit-inner-spin-button { display: none }
.input:has(:invalid) { border-color: var(--destructive); outline-color: var(--destructive) }
[data-unit]::after { content: attr(data-unit); padding-inline-end: 0.5rem; color: var(--muted-foreground); font-size: 0.8rem; font-weight: 400; white-space: nowrap }

.method { margin: 0 1.5rem; border: 0 }

.day-buttons { display: inline-flex; gap: 0.25rem; vertical-align: middle }
.day-buttons button { margin-inline: 0 }

@media (max-width: 62rem) {
  #dishes { flex-wrap: nowrap }
  .planner { grid-template-columns: minmax(0, 1fr) }
  .settings { position: static; grid-template-columns: repeat(auto-fit, minmax(15rem, 1fr)) }
}

@media (max-width: 40rem) {
  .page { padding: 1rem 0.75rem 3rem }
  .panel { gap: 1rem; padding: 1rem }
}

/* The menu's sheet prints by itself, without controls. */
@media print {
  html:has(.sheet) { background: none }
  .page:has(.sheet) { display: block; padding: 0 }
  .page:has(.sheet) :is(.masthead, .unreadable, .unstored, [role="tablist"], .settings, .panel .fields, .record, .toasts) { display: none }
  .planner:has(.sheet) { display: block; margin: 0 }
  .planner:has(.sheet) .panel { padding: 0; border: 0 }
}
