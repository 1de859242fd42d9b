.stage {
  position: relative;
  flex: 1;
  min-height: 340px;
  background: var(--dusk);
  user-select: none;
}

svg { position: absolute; inset: 0; width: 100%; height: 100%; }

.running .sprung { animation: idle 0.11s infinite alternate; }

@keyframes idle { to { translate: 0 1.6px; } }

@media (max-width: 860px) {
  .stage { flex: none; height: min(78vw, 46dvh); min-height: 0; }
  :global(.own) .stage { flex: 1; height: auto; min-height: 190px; }
}
