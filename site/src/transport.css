.transport { display: flex; gap: 8px; }
button { min-width: 9.6rem; }
