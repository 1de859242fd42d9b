.rating { display: inline-flex; gap: 0.1em; }
.star { display: flex; color: #7d7178; }
.star :global(svg) { width: 1em; height: 1em; }
.earned { color: var(--dead-on); }
.earned :global(svg) { fill: currentColor; }
