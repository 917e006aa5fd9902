.cover {
  display: grid;
  gap: 1rem;
  max-width: none;
  place-content: center;
  justify-items: center;
  min-height: 18rem;
  padding: 1.5rem;
  border: 1px dashed var(--input);
  border-radius: 10px;
  text-align: center;
}

.cover p { margin: 0; }
