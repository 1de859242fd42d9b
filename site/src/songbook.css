.songbook { flex-shrink: 1; width: auto; min-width: 0; font-weight: 600; }
.editable { max-width: 20rem; }
.entry { flex: 1; display: flex; align-items: center; gap: 12px; }
.title { flex: 1; white-space: pre-wrap; overflow-wrap: anywhere; }
small { color: var(--faint); white-space: nowrap; }
.current { max-height: 1lh; overflow: hidden; text-overflow: ellipsis; white-space: pre; }

/* A tick on the current tune would push its stars out of line, so it's colored instead. */
.tune::after { display: none; }
.tune[aria-selected="true"] { color: var(--amber); }

.write { min-height: 40px; font-weight: 600; }

@media (max-width: 860px) {
  .songbook { flex: 1 1 8rem; }
  .editable { flex-basis: 5rem; max-width: none; }
  :global(.masthead) > .edit { order: 0; width: 40px; min-width: 0; height: 40px; }
}
