.songbook { width: auto; min-width: 0; font-weight: 600; }
.entry { flex: 1; display: flex; align-items: center; gap: 12px; }
.title { flex: 1; }
small { color: var(--faint); white-space: nowrap; }
