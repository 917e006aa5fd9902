.inscription {
  margin: 0;
  overflow: hidden;
  border-radius: 10px;
  background: var(--night);
  color: var(--moonlight);
}

.lines {
  padding: 1.75rem 1.25rem;
  font: clamp(1.1rem, 2vw, 1.4rem)/1.7 var(--font-heading);
  letter-spacing: 0.09em;
  text-align: center;
  overflow-wrap: anywhere;
}

.lines p { margin: 0; }
.blank { font-style: italic; letter-spacing: 0; opacity: 0.7; }

figcaption {
  display: flex;
  flex-wrap: wrap;
  gap: 0.25rem 1.25rem;
  justify-content: center;
  margin: 0;
  padding: 0.6rem;
  background: #111815;
  color: #cfd2c2;
  font-size: 0.85rem;
}

mark { padding: 0; border-radius: 0; background: none; }
.unconfirmed { color: #a9cbe8; text-decoration: underline dotted; text-underline-offset: 0.25em; }
.illegible { padding-inline: 0.2em; border-radius: 3px; background: #3d4741; color: var(--moonlight); }

.disputed {
  margin-inline: 0.1em;
  padding-inline: 0.2em;
  border-radius: 3px;
  background: var(--chalk);
  color: var(--night);
  letter-spacing: 0;
}

.dates { display: grid; gap: 0.5rem; }
.dates p { margin: 0; }
ul { display: grid; gap: 0.5rem; margin: 0; padding: 0; list-style: none; }
ul:empty { display: none; }
li { display: flex; gap: 0.6rem; margin: 0; }
li :global(svg) { flex: none; margin-top: 0.2rem; }
.flagged { padding: 0.6rem 0.75rem; border-radius: var(--radius); background: var(--flag-soft); }
.flagged :global(svg) { color: var(--destructive); }
.adds-up :global(svg) { color: var(--agreed); }
.unchecked { color: var(--muted-foreground); }

@media print {
  .inscription, figcaption { background: none; color: black; }
  .unconfirmed, .illegible { background: none; color: black; }
}
