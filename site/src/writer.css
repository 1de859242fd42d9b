.writer { display: flex; }
form { flex: 1; display: grid; gap: 0; max-width: none; min-width: 0; margin: 0; }

.fields, .choices { padding: 18px; background: #242027; }
.fields { display: grid; grid-template-columns: minmax(0, 1fr); align-content: start; gap: 16px; }
h2 { color: var(--amber); font: 800 1.4rem var(--font-heading); }
small { color: var(--faint); }

input, button { min-height: 44px; }
.segmented { display: flex; }
.segmented button { flex: 1; }
textarea { height: 9rem; field-sizing: fixed; font-weight: 600; word-spacing: 0.2em; }

.choices { display: flex; flex-wrap: wrap; align-content: end; gap: 8px; }
.choices button { min-width: 5rem; }
.cancel { margin-left: auto; }
.refusal { flex-basis: 100%; color: var(--sour); font-weight: 600; overflow-wrap: anywhere; scroll-margin: 70px; }
