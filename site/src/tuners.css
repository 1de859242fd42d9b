/* Each column is as wide as its longest entry, and the dials share what's left. */
.tuners {
  container-type: inline-size;
  display: grid;
  grid-template-columns: max-content max-content 1fr max-content;
  gap: 4px 8px;
  margin: 0;
  padding: 12px 14px;
  border-radius: 8px;
  background: #19161b;
}

li { grid-column: 1 / -1; display: grid; grid-template-columns: subgrid; align-items: center; margin: 0; text-align: left; }
.cents { color: var(--tuning); font-size: 0.85rem; text-align: right; white-space: nowrap; }

.dial {
  position: relative;
  height: 14px;
  background:
    linear-gradient(#6b6066, #6b6066) center / 1px 100% no-repeat,
    linear-gradient(var(--seam), var(--seam)) center / 100% 3px no-repeat;
}

.needle { position: absolute; width: 6px; height: 100%; translate: -50%; border-radius: 3px; background: var(--tuning); }

@media (max-width: 480px) {
  .tuners { padding-inline: 8px; }
  li { font-size: 0.85rem; }
  .cents { font-size: 0.78rem; }
}

/* Here a long word would leave its dial no room, so the dial and its figure take a second line. */
@container (width < 19.5rem) {
  li { grid-template-columns: 2rem 1fr 6.6rem; column-gap: 6px; line-height: 1.3; }
  li + li { margin-top: 4px; }
  b, .dial { grid-column: span 2; }
}
