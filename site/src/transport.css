.transport { display: flex; gap: 8px; margin-left: auto; }
button { min-width: 9.6rem; }

/* On a phone the birds' button is just its icon, though a screen reader still has the words. */
@media (max-width: 560px) {
  button { min-width: 0; }
  .birds span { position: absolute; width: 1px; height: 1px; overflow: hidden; clip-path: inset(50%); }
}
