.stages {
  display: grid;
  grid-template-columns: repeat(4, minmax(0, 1fr));
  gap: 1.5rem;
}

@media (max-width: 60rem) { .stages { grid-template-columns: repeat(2, minmax(0, 1fr)); } }
@media (max-width: 34rem) { .stages { grid-template-columns: minmax(0, 1fr); } }

.stage {
  border-top: 3px solid var(--stage);
  padding-top: 0.6rem;
}

h2 { font-size: 1.3rem; margin: 0; }
.count { color: var(--muted-foreground); font-weight: 400; margin-left: 0.2rem; }
.stage > p { margin: 0 0 0.8rem; font-size: 0.875rem; }

ul {
  display: grid;
  gap: 0.65rem;
  list-style: none;
  margin: 0;
  padding: 0;
}

li { margin: 0; min-width: 0; }

.vacant {
  border: 1px dashed var(--input);
  border-radius: var(--radius);
  color: var(--muted-foreground);
  padding: 1.5rem;
  text-align: center;
}

.stone-card {
  display: grid;
  grid-template-columns: 3.4rem minmax(0, 1fr);
  gap: 0.8rem;
  align-items: center;
  width: 100%;
  padding: 0.7rem 0.8rem;
  background: var(--card);
  border: 1px solid var(--border);
  border-radius: var(--radius);
  box-shadow: var(--lift);
  text-align: left;
  transition: translate 120ms, border-color 120ms;
}

.stone-card:hover { border-color: var(--stage); translate: 0 -2px; }

.words { display: grid; gap: 0.1rem; line-height: 1.3; overflow-wrap: anywhere; }
.plot { display: flex; gap: 0.5rem; align-items: baseline; justify-content: space-between; }
.plot strong { font: 700 1.2rem/1.2 var(--font-heading); }
.plot small { font: italic 0.85rem var(--font-heading); color: var(--muted-foreground); white-space: nowrap; }
.whereabouts { font-size: 0.9rem; }
.progress { color: var(--muted-foreground); }

@media (width > 60rem) {
  .five { grid-template-columns: repeat(5, minmax(0, 1fr)); gap: 1rem; }
  .five .stone-card { grid-template-columns: 2.4rem minmax(0, 1fr); gap: 0.6rem; padding-inline: 0.6rem; }
}

/* On a small laptop, some of the five headings would wrap and put their cards out of line. */
@media (60rem < width < 76rem) {
  .five h2 { font-size: 1.1rem; }
  .five .stage > .muted { min-height: 2lh; }
}
