span { display: none; }

/* It has its words too, where there's room for them. */
@media (min-width: 1101px) {
  .copy { width: auto; padding-inline: 10px; }
  span { display: inline; }
}
