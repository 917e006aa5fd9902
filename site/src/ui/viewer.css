.viewer {
  overflow: hidden;
  border-radius: 10px;
  background: var(--night);
  color: var(--moonlight);
}

.ground {
  display: grid;
  grid-template: minmax(0, 1fr) / minmax(0, 1fr);
  height: clamp(24rem, 100dvh - 8.75rem, 46rem);
  background: radial-gradient(90% 70% at 50% 100%, #4a5536, transparent);
}

.stone { width: 100%; height: 100%; color-scheme: dark; }

.caption { margin: 0; padding: 0.7rem 1.1rem; background: #111815; color: inherit; font-size: 0.9rem; }
.torch { display: flex; gap: 0.6rem; align-items: center; white-space: nowrap; }
.torch input { flex: 1; min-width: 0; --primary: var(--chalk); --ring: var(--chalk); }

.chalk { fill: var(--chalk); }
.chalk line { stroke: var(--chalk); stroke-width: 2.5; stroke-linecap: round; }
.chalk text { fill: var(--night); font: 700 10px var(--font-sans); text-anchor: middle; }

@media (max-width: 48rem) { .ground { height: 26rem; } }
