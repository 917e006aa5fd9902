@import "stet/look";

@palette { color: #44624a; gray: warm }

:root {
  --font-heading: "Iowan Old Style", "Palatino Linotype", Palatino, "Liberation Serif", Georgia, serif;
  --font-size: 16px;
  --radius: 6px;

  --paper: light-dark(#f4f1e8, #12110f);
  --night: #1a231f;
  --moonlight: #f1ecdc;
  --chalk: #e8961e;
  --agreed: light-dark(#4d7a55, #86b78d);
  --flag-soft: light-dark(#f8e3dc, #3d2420);
  --lift: 0 1px 2px rgb(50 40 10 / 0.08);
}

html, body { background: var(--paper); }
h1, h2, h3 { font-family: var(--font-heading); font-weight: 600; letter-spacing: 0; }

.stage-unread { --stage: light-dark(#a9a594, #70756c); }
.stage-read_once { --stage: light-dark(#5f7f9c, #8aabc9); }
.stage-disputed { --stage: var(--chalk); }
.stage-agreed { --stage: var(--agreed); }
.stage-closed_with_gaps { --stage: light-dark(#7d6a8f, #b3a0c6); }

.page {
  max-width: 78rem;
  margin: 0 auto;
  padding: 0 clamp(1rem, 3vw, 2rem) 3rem;
}

.masthead {
  display: flex;
  gap: 1rem;
  align-items: center;
  justify-content: space-between;
  min-height: 3.75rem;
}

.masthead .title { font: 600 1.2rem/1.1 var(--font-heading); }

main:focus { outline: none; }
hgroup h1 { font-size: 2rem; line-height: 1.15; }
h2 { margin: 0; font-size: 1.3rem; }

.screen-header {
  display: flex;
  flex-wrap: wrap;
  gap: 1rem;
  align-items: center;
  justify-content: space-between;
  margin: 0.5rem 0 1.5rem;
}

.halves {
  --gap: 1.5rem;
  display: grid;
  grid-template-columns: minmax(0, 5fr) minmax(0, 6fr);
  gap: clamp(1.25rem, 3vw, 2.5rem);
  align-items: start;
}

@media (max-width: 48rem) { .halves { grid-template-columns: minmax(0, 1fr); } }

/* The look's plain gray button is lost against the paper. */
main button:not([class]) { background: var(--card); box-shadow: inset 0 0 0 1px var(--input); }
main button:not([class]):hover { background: var(--secondary); }

.page > .alert { align-items: center; margin-bottom: 1rem; }

/* It stays in sight for a keeper who is working far down a record. */
.page > .unsaved { position: sticky; top: 0; z-index: 10; background: var(--flag-soft); }
