form { display: grid; gap: 0.7rem; max-width: none; }
.name { max-width: 20rem; }
.name + small { margin-block-start: -0.45rem; }
.problem, .alert { margin: 0; font-size: 0.9rem; }
.box { position: relative; display: grid; gap: inherit; }
.name-first { position: absolute; inset: 45% 1.5rem auto; z-index: 1; margin: 0; text-align: center; }

textarea {
  min-height: 13.5rem;
  max-height: none;
  padding: 0.8rem;
  background: var(--card);
  font: 1.25rem/1.35 var(--font-heading);
  letter-spacing: 0.06em;
  text-align: center;
  text-transform: uppercase;
}

.how {
  display: flex;
  flex-wrap: wrap;
  gap: 0.3rem 1.1rem;
  margin: 0 0 0.3rem;
  padding: 0;
  list-style: none;
  color: var(--muted-foreground);
  font-size: 0.85rem;
}

.how li { margin: 0; }
kbd { color: var(--foreground); font-weight: 700; }

form[hidden] { display: none; }
