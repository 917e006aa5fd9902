.shapes { display: grid; grid-template-columns: repeat(4, 1fr); gap: 0.5rem; }

.shapes label {
  display: grid;
  grid-template-columns: 1fr;
  gap: 0.3rem;
  justify-items: center;
  margin: 0;
  font-size: 0.85rem;
  text-transform: capitalize;
}

svg { width: 3rem; fill: light-dark(#cfcbbd, #4b4f49); }
label:has(:checked) svg { fill: var(--agreed); }
