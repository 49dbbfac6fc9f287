.oven { display: grid; grid-template-columns: repeat(auto-fit, minmax(min(15rem, 100%), 1fr)); align-items: center; gap: 1rem 2rem; break-inside: avoid }
.shelves { display: grid; grid-template-columns: repeat(auto-fill, minmax(2.6rem, 1fr)); gap: 0.4rem; padding: 0.9rem; border: 2px solid var(--border); border-radius: 0.9rem }

b, .free { display: grid; place-items: center; box-sizing: border-box; aspect-ratio: 5 / 4; border-radius: 12% / 15% }
b { border: 1px solid #00000040; color: #1c1a16; font-size: 0.85rem; print-color-adjust: exact }
.free { border: 1px dashed var(--muted-foreground) }

figcaption { margin: 0; color: inherit; font-size: inherit }
ul { display: grid; gap: 0.4rem; margin: 0; padding: 0; list-style: none }
li { display: grid; grid-template-columns: 1.9rem minmax(0, 1fr); align-items: center; gap: 0.6rem; margin: 0; overflow-wrap: anywhere }
