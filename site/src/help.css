.help { width: 33rem; border: 1px solid var(--seam); background: #242027; color: var(--cream); }
h2 { outline: none; color: var(--amber); font: 800 1.4rem var(--font-heading); }
h3 { color: var(--amber); font: 800 1.05rem var(--font-heading); }
b { white-space: nowrap; }
p { color: var(--cream); }

.examples { container-type: inline-size; display: grid; gap: 6px; }
.example { display: flex; flex-wrap: wrap; align-items: center; }
.measure { margin-left: 10px; color: var(--faint); font-size: 0.85rem; white-space: nowrap; }

/* The pieces all shrink alike if the longest example, of 71 cm, wouldn't fit. */
.piece { width: calc(var(--length) * min(2.8px, 100cqw / 72)); height: 26px; font-size: 1rem; }

/* If one measure has no room beside its pipe, they all go underneath. */
@container (width < 19.5rem) {
  .measure { flex-basis: 100%; margin-left: 0; }
}

.grades { display: grid; gap: 2px; margin: 0; padding: 0; }
li { display: flex; align-items: center; gap: 10px; margin: 0; }

.help > * + * { margin-top: 12px; }
