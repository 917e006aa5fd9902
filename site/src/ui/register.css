.register {
  display: grid;
  grid-template-columns: minmax(0, 1fr);
  gap: 0.6rem;
  padding: 1rem 1.25rem;
  border: 1px solid var(--border);
  border-radius: 10px;
  background: var(--background);
}

.row-link { font-weight: 700; }
header { display: flex; flex-wrap: wrap; gap: 0.5rem 1rem; align-items: center; justify-content: space-between; }

.stage-name { white-space: nowrap; }

.stage-name::before {
  content: "";
  display: inline-block;
  width: 0.6rem;
  height: 0.6rem;
  margin-right: 0.45rem;
  border-radius: 50%;
  background: var(--stage);
}

.excerpt {
  display: block;
  max-width: min(24rem, 30vw);
  overflow: hidden;
  font-family: var(--font-heading);
  text-overflow: ellipsis;
  white-space: nowrap;
}

/* The longest stage's name takes its room from the transcription, and not from the figures. */
@media (min-width: 48rem) {
  .register:has(.stage-closed_with_gaps) .excerpt { max-width: calc(min(24rem, 30vw) - 3.5rem); }
}
