.heap {
  flex: 1;
  display: flex;
  flex-direction: column;
  padding: 14px 18px 18px;
  background: radial-gradient(90% 70% at 50% 100%, #3a2c24, transparent), #1d1a1e;
}

header { display: flex; align-items: center; gap: 4px; white-space: nowrap; }
.heap-count { flex: 1; min-width: 0; margin-left: 4px; overflow: hidden; text-overflow: ellipsis; color: var(--faint); font-size: 0.85rem; }

.piles {
  flex: 1;
  display: flex;
  flex-wrap: wrap;
  align-content: center;
  justify-content: center;
  gap: 2px 8px;
}

.pile {
  all: unset;
  display: grid;
  justify-items: center;
  gap: 4px;
  padding: 15px 4px 2px;
  border-radius: 8px;
  cursor: pointer;
  touch-action: manipulation;
  user-select: none;
}

.pile:focus-visible { outline: 2px solid var(--amber); }

.scrap { position: relative; rotate: var(--tilt); transition: translate 0.12s; }
.pile:hover .scrap { translate: 0 -2px; }

.piece {
  position: relative;
  width: calc(24px + var(--length) * 2px);
  height: 32px;
  box-shadow: 0 3px 4px #0008;
}

.behind {
  position: absolute;
  translate: calc(var(--depth) * 2px) calc(var(--depth) * -5px);
  rotate: calc(var(--depth) * 4deg - var(--tilt) - 5deg);
  filter: brightness(calc(0.85 - var(--depth) * 0.12));
}

.tag { color: var(--faint); font-size: 0.78rem; line-height: 1.1; white-space: pre; }
.tag b { color: var(--cream); }

.fits .piece:last-child { box-shadow: 0 0 0 2px var(--close), 0 0 14px var(--close); }
.fits .tag { color: var(--close); }

.spent .piece {
  background: none;
  box-shadow: none;
  outline: 1px dashed #6b6066;
  color: #8a7f84;
  text-shadow: none;
}

.spent .tag { opacity: 0.5; }

/* Seven piles fit across a phone, so 21 take three rows. With more than that, nine go across. */
@media (max-width: 860px) {
  .heap { padding: 0 8px 4px; }
  header { flex-wrap: wrap; gap: 0 4px; }
  .heap-count { white-space: nowrap; }
  header button { padding-inline: 6px; }
  .piles { gap: 0; }
  .pile { width: 53px; gap: 2px; padding: 6px 0 1px; }
  .piece { width: calc(26px + var(--length) * 0.7px); height: 24px; font-size: 1rem; }

  .piles:has(> :nth-child(22)) .pile { width: 41px; }
  .piles:has(> :nth-child(22)) .piece { width: calc(20px + var(--length) * 0.55px); }
  .piles:has(> :nth-child(22)) .tag { font-size: 0.68rem; line-height: 1.26; }

  .behind {
    translate: calc(var(--depth) * 1px) calc(var(--depth) * -2px);
    rotate: calc(var(--depth) * 2deg - var(--tilt) - 3deg);
  }
}
