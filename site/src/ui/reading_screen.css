.sheet { display: grid; gap: 1rem; }

.directions {
  display: grid;
  gap: 0.5rem;
  padding: 0.75rem 1rem;
  border-radius: var(--radius);
  background: color-mix(in srgb, var(--stage) 16%, var(--card));
}

.directions p { margin: 0; }

.places {
  display: flex;
  flex-wrap: wrap;
  gap: 0.35rem 1.25rem;
  margin: 0;
  padding: 0;
  list-style: none;
  counter-reset: place;
  font-size: 0.95rem;
  font-weight: 600;
}

.places li { margin: 0; counter-increment: place; }

.places li::before {
  content: counter(place);
  display: inline-block;
  min-width: 1.35rem;
  margin-right: 0.4rem;
  border-radius: 1rem;
  background: var(--chalk);
  color: var(--night);
  font-size: 0.8rem;
  line-height: 1.35rem;
  text-align: center;
}
