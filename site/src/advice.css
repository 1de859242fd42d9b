.advice {
  display: flex;
  align-items: center;
  gap: 12px;
  min-height: 86px;
  padding: 8px 18px;
  border-bottom: 1px solid var(--seam);
  background: #2f2833;
}

.portrait { flex: none; width: 48px; border-radius: 50%; background: #57356f; }
.speech { flex: 1; font-size: 0.92rem; line-height: 1.35; }
.clue { color: var(--amber); font: 700 1.2rem ui-monospace, monospace; letter-spacing: 0.2em; }
button { flex: none; min-width: 5.2rem; }
