.grid { display: grid; gap: 0.6rem; grid-template-columns: minmax(0, 1fr); }

.bands {
  display: grid;
  gap: 0.8rem;
  justify-items: start;
  padding: 1rem;
  overflow-x: auto;
  border: 1px solid var(--border);
  border-radius: 10px;
  background: var(--card);
}

table { width: auto; margin: 0; border-collapse: collapse; }
tr { background: none; }

th, td {
  height: 1.3rem;
  padding: 0;
  border: 0;
  line-height: 1.3rem;
  vertical-align: middle;
}

th {
  min-width: 5.5rem;
  max-width: 5.5rem;
  padding-right: 0.5rem;
  overflow: hidden;
  color: var(--muted-foreground);
  font-size: 0.8rem;
  font-weight: 400;
  text-align: left;
  text-overflow: ellipsis;
  white-space: nowrap;
}

td {
  box-sizing: content-box;
  min-width: 1.1rem;
  background-clip: padding-box;
  color: var(--muted-foreground);
  font: 0.9rem/1.3rem var(--font-mono);
  text-align: center;
}

thead tr { border-bottom: 1px solid var(--border); }
thead th, thead td { color: var(--agreed); font-weight: 700; }
.yours th, .yours td { color: var(--foreground); font-weight: 700; }
.spaced { border-left: 0.9rem solid var(--card); }

.doubtful, td.doubtful { background-color: color-mix(in srgb, var(--chalk) 40%, var(--card)); color: var(--foreground); }
.outvoted, tr td.outvoted { background-color: var(--flag-soft); color: var(--destructive); font-weight: 700; }
.worn { background-image: repeating-linear-gradient(135deg, var(--accent) 0 2px, transparent 2px 4px); }

.key b { color: var(--agreed); }
.key { display: flex; flex-wrap: wrap; gap: 0.25rem 1.25rem; margin: 0; font-size: 0.85rem; }
.swatch { display: inline-block; width: 0.9rem; height: 0.9rem; margin-right: 0.35rem; border: 1px solid var(--input); vertical-align: -0.15rem; }
