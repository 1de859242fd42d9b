.bench { display: grid; gap: 8px; padding: 14px 18px; border-bottom: 1px solid var(--seam); }

header { display: flex; align-items: center; justify-content: space-between; height: 1.4rem; }
.spelling { display: flex; align-items: center; gap: 4px; color: var(--faint); font-size: 0.85rem; }
.listed { color: var(--close); }

/* Everything along the ruler is measured in --cm, so the pieces are drawn to scale. */
.ruler {
  --cm: calc(100% / var(--span));
  position: relative;
  margin-top: 16px;
  border-left: 4px solid #8b8690;
  border-radius: 3px;
  background: #151317;
}

.laid-out { position: relative; display: flex; align-items: center; height: 58px; }
.prompt { padding-left: 14px; color: var(--faint); font-size: 0.9rem; }

.piece {
  flex: none;
  width: calc(var(--length) * var(--cm));
  min-width: 0;
  height: 38px;
  min-height: 0;
  padding: 0;
  border: 0;
  animation: drop 0.14s ease-out;
}

@keyframes drop { from { translate: 0 -14px; opacity: 0; } }

.scale {
  position: relative;
  height: 24px;
  background:
    linear-gradient(to left, #3a2a08 1px, transparent 1px) 0 0 / calc(10 * var(--cm)) 8px repeat-x,
    linear-gradient(to left, #3a2a0880 1px, transparent 1px) 0 0 / calc(2 * var(--cm)) 4px repeat-x,
    #e3b73f;
}

.scale span {
  position: absolute;
  bottom: 1px;
  left: calc(var(--at) * var(--cm));
  translate: -50%;
  color: #2b1f05;
  font-size: 0.7rem;
  font-weight: 700;
}

.mark {
  position: absolute;
  top: 0;
  bottom: 24px;
  left: calc((var(--at) - var(--slack) - 0.5) * var(--cm));
  width: calc((var(--slack) * 2 + 1) * var(--cm));
  border-inline: 1px solid #151317;
  background: #ffffff2b;
}

.mark.done { background: #ffffff0d; }
.mark.chosen { background: var(--close); border: 0; box-shadow: 0 0 12px #7fdc9a66; }

.mark span {
  position: absolute;
  bottom: 100%;
  left: 50%;
  translate: -50%;
  color: var(--close);
  font-size: 0.85rem;
  font-weight: 700;
}

.reading { min-height: 1.5em; font-weight: 600; }
.good { color: var(--close); }
.refused { color: var(--sour); }

.tools { display: flex; gap: 6px; }
.end { margin-left: auto; }

/* A phone has no room for the heading, so whether it's a word is said beside the reading. */
@media (max-width: 860px) {
  .bench { grid-template-columns: minmax(0, 1fr) auto; gap: 4px 0; padding: 2px 8px 6px; }
  .ruler, .tools { grid-column: 1 / -1; }
  header { grid-area: 2 / 2; height: auto; }
  h2 { position: absolute; width: 1px; height: 1px; overflow: hidden; clip-path: inset(50%); }
  .spelling { margin-left: 8px; font-size: 0.78rem; line-height: 1; }
  .bench:has(.refused) .spelling { display: none; }
  .reading { grid-area: 2 / 1; font-size: 0.85rem; }

  .laid-out { height: 38px; }
  .piece { height: 32px; }
  .scale { height: 20px; line-height: 1; }
  .mark { bottom: 20px; }
  .mark span { line-height: 1.2; }
  .tools { flex-wrap: wrap; }
}
