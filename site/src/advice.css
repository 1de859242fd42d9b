.advice {
  display: flex;
  align-items: center;
  gap: 12px;
  min-height: 86px;
  padding: 8px 18px;
  border-bottom: 1px solid var(--seam);
  background: #2f2833;
}

.portrait { flex: none; width: 48px; border-radius: 50%; background: #57356f; }
.speech { flex: 1; font-size: 0.92rem; line-height: 1.35; }
.clue { color: var(--amber); font: 700 1.2rem ui-monospace, monospace; letter-spacing: 0.2em; }
button { flex: none; min-width: 5.2rem; }

@media (max-width: 860px) {
  .advice { gap: 8px; min-height: 58px; padding: 3px 8px; }
  .portrait { width: 36px; }
  .speech { font-size: 0.82rem; line-height: 1.25; }
  .clue { font-size: 1rem; }
  button { min-width: 4.8rem; padding-inline: 8px; }
}
