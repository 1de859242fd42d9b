.keypad {
  grid-area: pad;
  display: grid;
  grid-template-columns: minmax(0, 1fr) 84px;
  gap: 10px;
  padding: 12px 14px 18px;
  background: #19161b;
}

.tray, .step-tools { grid-column: 1 / -1; }
button { min-height: 44px; touch-action: manipulation; }

/* Its height is fixed, so that a new row of steps doesn't move the keys from under a finger. It
   scrolls from the bottom, which keeps the latest step in view. */
.tray {
  display: flex;
  flex-direction: column-reverse;
  height: 116px;
  overflow: hidden auto;
  border-radius: 6px;
  background: #100e12;
  scrollbar-width: thin;
}

.steps {
  flex: 1 0 auto;
  display: grid;
  grid-template-columns: repeat(auto-fill, minmax(40px, 1fr));
  grid-auto-rows: 40px;
  gap: 4px;
  padding: 6px;
}

.step {
  position: relative;
  display: flex;
  align-items: center;
  justify-content: center;
  margin: 0;
  border-radius: 6px;
  background: #2a252d;
  font-size: 0.9rem;
  font-weight: 800;
}

.step input { position: absolute; inset: 0; width: 100%; height: 100%; margin: 0; opacity: 0; cursor: pointer; }
.step span { max-width: 38px; overflow: hidden; text-overflow: ellipsis; white-space: nowrap; }
.note { background: #4a3d62; }
.wrong { background: #55272a; color: var(--sour); }
.last { outline: 1px dashed #6b6066; outline-offset: -1px; background: none; color: var(--faint); }
.step:has(:checked) { box-shadow: 0 0 0 2px var(--amber); color: var(--amber); }
.inserting .step:has(:checked) { box-shadow: -4px 0 0 var(--amber); border-radius: 0 6px 6px 0; }
.step:has(:focus-visible) { outline: 2px solid var(--cream); outline-offset: 2px; }

.step-tools { display: flex; align-items: center; justify-content: space-between; gap: 6px; height: 50px; }
.step-tools p { color: var(--faint); font-size: 0.85rem; line-height: 1.2; }
.step-tools > button { flex: none; }
.segmented { flex-wrap: nowrap; }
.segmented [aria-pressed="true"] { color: var(--amber); }

/* The two octaves are side by side if every key can then be 40 pixels wide. */
.keyboard { display: flex; flex-wrap: wrap; gap: 6px 0; }
.octave { flex: 1 1 252px; display: grid; grid-template: 42px 44px / repeat(12, minmax(0, 1fr)); }

.key {
  grid-area: 1 / var(--column) / span 2 / span 2;
  align-items: end;
  min-width: 0;
  height: auto;
  min-height: 0;
  margin-inline: 1px;
  padding: 0 0 10px;
  border: 0;
  border-radius: 2px 2px 7px 7px;
  background: linear-gradient(#d9cab2, var(--cream) 30%, var(--cream) 90%, #d9cab2);
  color: #1b1418;
  font-size: 0.9rem;
  font-weight: 800;
}

.black {
  grid-row-end: span 1;
  z-index: 1;
  justify-self: center;
  width: max(40px, 76%);
  margin: 0;
  background: linear-gradient(#19161b, #40374a);
  box-shadow: 0 2px 3px #0008;
  color: var(--cream);
  font-size: 0.8rem;
}

.key:hover { filter: brightness(1.12); }
.key:active { background: var(--amber); color: #1b1418; }

.pauses { display: grid; gap: 4px; }
.pauses button { height: auto; min-height: 40px; padding: 0; }
.pauses b { color: var(--amber); font-size: 1.3rem; line-height: 1; }

@media (max-width: 860px) {
  .keypad { grid-template-columns: minmax(0, 1fr); gap: 6px; padding: 8px; }
  .step-tools button { padding-inline: 8px; font-size: 0.875rem; }
  .pauses { grid-auto-flow: column; grid-auto-columns: 1fr; gap: 6px; }
}
