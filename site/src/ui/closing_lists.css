section { display: grid; gap: 0.6rem; }
ol { display: grid; gap: 0.6rem; margin: 0; padding: 0; list-style: none; }

li {
  display: grid;
  grid-template-columns: minmax(0, 1fr) auto;
  gap: 0.75rem;
  align-items: start;
  margin: 0;
  padding-left: 0.75rem;
  border-left: 3px solid var(--input);
}

li > div { display: grid; justify-items: start; overflow-wrap: anywhere; }
.doubts li { border-color: var(--chalk); }
.doubts .flagged { border-color: var(--destructive); }
.remark { font-size: 0.9rem; }
