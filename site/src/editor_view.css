.editor { display: flex; }

/* The columns are the same as the game's, with the yard on the left. */
form {
  flex: 1;
  display: grid;
  grid-template: "sky fields" 1fr "pad fields" auto "pad choices" min-content / minmax(0, 1fr) clamp(400px, 36vw, 560px);
  gap: 0;
  min-width: 0;
  max-width: none;
  margin: 0;
}

input, button { min-height: 44px; }

.fields, .choices { padding: 18px; border-left: 1px solid var(--seam); background: #242027; }
.fields { grid-area: fields; display: grid; grid-template-columns: minmax(0, 1fr); align-content: start; gap: 16px; }
h2 { color: var(--amber); font: 800 1.4rem var(--font-heading); }
small { color: var(--faint); }
.segmented { display: flex; }
.segmented button { flex: 1; }
.segmented [aria-pressed="true"] { color: var(--amber); }

/* If this grew with the melody, it would move the keys from under a finger. */
textarea { height: 9rem; min-height: 0; field-sizing: fixed; font-weight: 600; word-spacing: 0.2em; }

::placeholder { font-weight: 400; word-spacing: normal; }

.sky { grid-area: sky; position: relative; min-height: 240px; overflow: hidden; background: var(--dusk); user-select: none; }
.sky > svg { position: absolute; inset: 0; width: 100%; height: 100%; }
.sky p { position: absolute; inset: 22% 15% auto; text-align: center; }
.sky button { position: absolute; right: 12px; bottom: 12px; min-width: 9.6rem; }

.choices { grid-area: choices; display: flex; flex-wrap: wrap; align-content: end; gap: 8px; }
.choices button { min-width: 5rem; }
.delete { color: var(--sour); }
.cancel { margin-left: auto; }
.refusal { flex-basis: 100%; min-width: 0; color: var(--sour); font-weight: 600; overflow-wrap: anywhere; scroll-margin: 70px; }

@media (max-width: 860px) {
  form { grid-template: "fields" "sky" "pad" "choices" 1fr / minmax(0, 1fr); }
  .fields, .choices { padding: 8px; border-left: 0; }
  .fields { gap: 8px; }
  .choices { align-content: start; }
  h2 { font-size: 1.15rem; }
  textarea { height: 4.2rem; }

  /* There's room for only the top of the picture, where the wires are. */
  .sky { height: calc(30vw + 50px); min-height: 0; background-size: 100% 77.5vw; }
  .sky > svg { height: 77.5vw; }
  .sky :global(.sun) { display: none; }
  .sky button { right: 8px; bottom: 6px; }
}
