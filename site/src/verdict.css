.verdict { width: 31rem; border: 1px solid var(--seam); background: #242027; color: var(--cream); }

.outcome { display: grid; justify-items: center; gap: 6px; text-align: center; }
.stars { font-size: 2.6rem; line-height: 1; }
h2 { color: var(--amber); font: 800 1.5rem var(--font-heading); }
p { color: var(--faint); }

.keepsakes { display: flex; flex-wrap: wrap; justify-content: center; gap: 6px; }
footer { display: flex; flex-wrap: wrap; justify-content: center; gap: 8px; }

/* The next tune's title can be wider than a phone. */
footer button { max-width: 100%; height: auto; padding-block: 6px; white-space: normal; }

@media (max-width: 340px) {
  .verdict { padding-inline: 14px; }
}
