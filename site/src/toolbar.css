.toolbar {
  display: flex;
  flex-wrap: wrap;
  align-items: center;
  gap: 0.6rem 1rem;
  margin-top: 1rem;
}

.play { min-width: 6.5rem }

.tempo {
  display: flex;
  flex: 1;
  align-items: center;
  gap: 0.75rem;
  color: var(--muted-foreground);
  font-variant-numeric: tabular-nums;
  white-space: nowrap;
}

.tempo input { flex: 0 1 9rem; width: 5rem }

.tools { display: flex; gap: 0.25rem }
.tools [aria-pressed="true"] { background: var(--foreground); color: var(--background) }

@media (width < 700px) {
  .tempo input { flex: 1 }
  .tools { flex-basis: 100%; justify-content: space-between; gap: 0 }
  .tools button { padding-inline: 0.5rem }
}
