.transport { display: flex; gap: 8px; margin-left: auto; }
button { min-width: 9.6rem; }
