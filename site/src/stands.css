.stands {
  display: flex;
  flex-wrap: wrap;
  justify-content: center;
  gap: 8px;
  margin: 0;
  padding: 12px 14px;
  list-style: none;
  background: #19161b;
}

.stand { position: relative; flex: 0 1 150px; margin: 0; }

.note {
  all: unset;
  box-sizing: border-box;
  display: grid;
  align-content: start;
  width: 100%;
  height: 72px;
  padding: 6px 10px;
  border-left: 4px solid var(--tuning);
  border-radius: 6px;
  background: #2a252d;
  line-height: 1.3;
  white-space: nowrap;
  cursor: pointer;
}

.note:hover { background: #352f39; }
.note[aria-pressed="true"] { background: #3d3542; box-shadow: 0 0 0 2px var(--cream); }
.note:focus-visible { outline: 2px solid var(--amber); outline-offset: 3px; }

.wanted { color: var(--faint); font-size: 0.8rem; }
.wanted b { margin-right: 2px; color: var(--cream); font-size: 0.95rem; }
.word { font-weight: 800; letter-spacing: 0.04em; }
.missing { color: var(--faint); font-weight: 400; letter-spacing: 0; }
.error { color: var(--tuning); font-size: 0.78rem; }

.cut { position: absolute; top: -7px; right: -5px; border-radius: 50%; background: #19161b; }
