h2 {
  margin-block: 0.5rem;
  font: italic 1.2rem var(--font-heading);
  color: var(--muted-foreground);
}

.samples {
  display: grid;
  grid-template-columns: repeat(4, 1fr);
  gap: 0.75rem;
}

button {
  display: flex;
  align-items: center;
  justify-content: start;
  gap: 0.9rem;
  padding: 0.7rem 0.9rem;
  border: 1px dashed #5b8382;
  border-radius: var(--radius);
  text-align: start;
  white-space: normal;
}

button:hover:enabled { border-color: #f6c969; background: var(--muted) }
button:disabled { opacity: 0.45 }

span { display: grid; gap: 0.1rem }
small { color: var(--muted-foreground) }

svg { flex: none; width: 3.6rem; height: 2.8rem; overflow: visible }

polyline {
  fill: none;
  stroke: #f6c969;
  stroke-width: 1.6;
  stroke-linecap: round;
  stroke-linejoin: round;
  vector-effect: non-scaling-stroke;
}

@media (width < 900px) {
  .samples { grid-template-columns: repeat(auto-fit, minmax(min(17rem, 100%), 1fr)) }
}
