.stands {
  display: flex;
  flex-wrap: wrap;
  justify-content: center;
  gap: 8px;
  margin: 0;
  padding: 12px 14px;
  list-style: none;
  background: #19161b;
}

.stand { position: relative; flex: 0 0 130px; margin: 0; }

.note {
  all: unset;
  box-sizing: border-box;
  display: grid;
  align-content: start;
  width: 100%;
  height: 68px;
  padding: 7px 8px;
  border-left: 4px solid var(--tuning);
  border-radius: 6px;
  background: #2a252d;
  line-height: 1.3;
  white-space: nowrap;
  overflow: hidden;
  cursor: pointer;
}

.note:hover { background: #352f39; }
.note[aria-pressed="true"] { background: #3d3542; box-shadow: 0 0 0 2px var(--cream); }
.note:focus-visible { outline: 2px solid var(--amber); outline-offset: 3px; }

.wanted { color: var(--faint); font-size: 0.8rem; }
.wanted b { margin-right: 2px; color: var(--cream); font-size: 0.95rem; }
.word { font-weight: 800; }
.missing { color: var(--faint); font-weight: 400; }
small { color: var(--faint); font-size: 0.78rem; }
.error { color: var(--tuning); font-size: 0.78rem; }

.cut { position: absolute; right: 1px; bottom: 1px; color: var(--faint); }

@media (max-width: 860px) {
  .stands { flex-wrap: nowrap; justify-content: safe center; gap: 6px; padding: 4px 8px; overflow-x: auto; scrollbar-width: thin; }
  .stand { flex-basis: 120px; scroll-margin: 4px 32px; }
  .note { height: 56px; padding: 3px 6px; font-size: 0.875rem; line-height: 1.2; }
  .cut { inset: 0 0 auto auto; align-items: start; justify-content: end; padding: 4px; }
}
