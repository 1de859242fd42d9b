.tuners { display: grid; gap: 4px; margin: 0; padding: 12px 14px; border-radius: 8px; background: #19161b; }
li { display: grid; grid-template-columns: 2.2rem 6.4rem 1fr 7rem; align-items: center; gap: 6px; margin: 0; text-align: left; }
.cents { color: var(--tuning); font-size: 0.85rem; text-align: right; white-space: nowrap; }

.dial {
  position: relative;
  height: 14px;
  background:
    linear-gradient(#6b6066, #6b6066) center / 1px 100% no-repeat,
    linear-gradient(var(--seam), var(--seam)) center / 100% 3px no-repeat;
}

.needle { position: absolute; width: 6px; height: 100%; translate: -50%; border-radius: 3px; background: var(--tuning); }

@media (max-width: 480px) {
  li { grid-template-columns: 2rem minmax(0, 5.6rem) 1fr 6rem; font-size: 0.85rem; }
  .cents { font-size: 0.78rem; }
}
