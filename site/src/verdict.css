.verdict {
  display: grid;
  grid-template-columns: minmax(0, 1fr) minmax(0, 1.1fr);
  align-items: center;
  gap: 1.5rem 2rem;
  padding: 2rem;
  border-radius: 1.25rem;
  background: #173f31;
  color: #fdf8ec;
}

.bare { grid-template-columns: minmax(0, 1fr) }

h2 { margin: 0.3rem 0 0.6rem; font-size: clamp(2.5rem, 4.6vw, 3.75rem); line-height: 1.05 }
.eyebrow { color: #f5c25b; font-weight: 600; letter-spacing: 0.08em; text-transform: uppercase }
.reason { font-size: 1.05rem }
.alone { margin-top: 0.5rem; font-size: 0.85rem }
.reason, .alone, dt { opacity: 0.85 }
.alert { margin-top: 1rem; border: 0; background: #f5c25b; color: #2b1f04; font-weight: 500 }

dl {
  grid-column: 1 / -1;
  display: grid;
  grid-template-columns: repeat(4, auto);
  gap: 1rem;
  margin: 0;
  padding-top: 1.25rem;
  border-top: 1px solid color-mix(in srgb, currentColor 20%, transparent);
}

dt { color: inherit; font-size: 0.85rem }
dd { margin: 0; font-size: 1.6rem; font-weight: 600 }

.offer { grid-column: 1 / -1; padding: 0.7rem 1rem; border-radius: 0.6rem; background: #ffffff14 }
.offer a { color: #f5c25b; font-weight: 600; white-space: nowrap }

@media screen and (max-width: 40rem) {
  .verdict { grid-template-columns: minmax(0, 1fr); padding: 1.25rem }
  dl { grid-template-columns: 1fr 1fr }
}
