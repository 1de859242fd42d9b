.help { width: 33rem; border: 1px solid var(--seam); background: #242027; color: var(--cream); }
h2 { outline: none; color: var(--amber); font: 800 1.4rem var(--font-heading); }
h3 { color: var(--amber); font: 800 1.05rem var(--font-heading); }
b { white-space: nowrap; }
p { color: var(--cream); }

.examples { display: grid; gap: 6px; }
.example { display: flex; align-items: center; }
.piece { width: calc(var(--length) * 2.8px); height: 26px; font-size: 1rem; }
.measure { margin-left: 10px; color: var(--faint); font-size: 0.85rem; white-space: nowrap; }

.grades { display: grid; gap: 2px; margin: 0; padding: 0; }
li { display: flex; align-items: center; gap: 10px; margin: 0; }

.help > * + * { margin-top: 12px; }
