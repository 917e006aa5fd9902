.errands { display: grid; gap: 0.6rem; justify-items: start; }
.errands > p { margin: 0; }

ol {
  display: grid;
  grid-template-columns: repeat(auto-fill, minmax(min(22rem, 100%), 1fr));
  gap: 0.65rem;
  width: 100%;
  margin: 0;
  padding: 0;
  list-style: none;
}

li { display: grid; margin: 0; }

.errand {
  display: flex;
  gap: 0.8rem;
  align-items: start;
  justify-content: start;
  padding: 0.75rem 0.9rem;
  border: 1px solid var(--border);
  border-radius: var(--radius);
  background: var(--card);
  box-shadow: var(--lift);
  text-align: left;
  overflow-wrap: anywhere;
}

.plot { flex: none; min-width: 1.75rem; max-width: 5rem; font: 700 1.2rem/1.1 var(--font-heading); }
.what { display: grid; gap: 0.2rem; font-size: 0.9rem; line-height: 1.35; }
strong :global(svg) { margin-right: 0.35rem; color: var(--warning); vertical-align: -0.15em; }
.flagged strong :global(svg) { color: var(--destructive); }
.detail { color: var(--muted-foreground); }
.errand:hover { border-color: var(--input); }
