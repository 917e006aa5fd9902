.part { display: grid; gap: 0.6rem; }

.readings {
  display: grid;
  grid-template-columns: repeat(auto-fill, minmax(11.5rem, 1fr));
  gap: 0.6rem;
  margin: 0;
  padding: 0;
  list-style: none;
}

.readings li {
  display: grid;
  grid-template-rows: auto 1fr auto auto;
  gap: 0.5rem;
  margin: 0;
  padding: 0.75rem 0.9rem;
  border: 1px solid var(--border);
  border-radius: var(--radius);
  background: var(--card);
  overflow-wrap: anywhere;
}

blockquote { margin: 0; padding: 0; border: 0; color: inherit; font: 0.95rem/1.35 var(--font-heading); white-space: pre-wrap; }
.set-aside blockquote { color: var(--muted-foreground); text-decoration: line-through; }
