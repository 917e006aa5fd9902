.welcome {
  position: relative;
  display: grid;
  grid-template-columns: minmax(0, 1fr) minmax(0, 1fr);
  margin-bottom: 1.75rem;
  overflow: hidden;
  border-radius: 10px;
  background: radial-gradient(70% 130% at 72% 100%, #56603f, transparent 70%), var(--night);
  color: var(--moonlight);
}

.pitch { display: grid; gap: 0.9rem; justify-items: start; align-content: center; padding: 2rem 1rem 2rem 2.25rem; }
h1 { margin: 0; font-size: clamp(1.7rem, 3vw, 2.3rem); line-height: 1.1; }
p { margin: 0; max-width: 31rem; color: #cfd2c2; }
.idle { color: var(--moonlight); font-weight: 600; }

.start {
  min-height: 2.75rem;
  padding-inline: 1.25rem;
  border: 0;
  background: var(--moonlight);
  color: var(--night);
  font-size: 1rem;
  font-weight: 600;
}

.start:hover { background: white; }

.scenery { position: relative; min-height: 16rem; }
.standing { position: absolute; width: 36%; }
.standing:nth-child(1) { left: 29%; top: 1.1rem; width: 42%; z-index: 1; filter: drop-shadow(0 0 14px rgb(0 0 0 / 0.6)); }
.standing:nth-child(2) { left: 0; top: 4.2rem; rotate: -4deg; filter: brightness(0.68); }
.standing:nth-child(3) { right: 1%; top: 3.4rem; rotate: 3deg; filter: brightness(0.68); }

@media (max-width: 48rem) {
  .welcome { grid-template-columns: minmax(0, 1fr); }
  .pitch { padding: 1.5rem 1.25rem 0.25rem; }
  .scenery { min-height: 10rem; }
}
