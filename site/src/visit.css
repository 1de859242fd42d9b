.visit { flex: 1; display: grid; align-content: center; gap: 14px; padding: 24px 18px; text-align: center; }
.visit .title { color: var(--amber); font: 800 1.6rem var(--font-heading); white-space: pre-wrap; overflow-wrap: anywhere; }
.stars { font-size: 2rem; line-height: 1; }
.damage { color: var(--sour); font-weight: 600; }
.unfinished { font-size: 1.1rem; font-weight: 600; }
.choices { display: flex; flex-wrap: wrap; justify-content: center; gap: 8px; }
