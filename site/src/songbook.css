.songbook { width: auto; min-width: 0; font-weight: 600; }
.entry { flex: 1; display: flex; align-items: center; gap: 12px; }
.title { flex: 1; }
small { color: var(--faint); white-space: nowrap; }
.current { overflow: hidden; text-overflow: ellipsis; white-space: nowrap; }

/* A tick on the current tune would push its stars out of line, so it's colored instead. */
.tune::after { display: none; }
.tune[aria-selected="true"] { color: var(--amber); }

.write { min-height: 40px; font-weight: 600; }

@media (max-width: 860px) {
  .songbook { flex: 1 1 8rem; }
  .title { white-space: normal; }
}
