.friend {
  display: flex;
  flex-wrap: wrap;
  align-items: baseline;
  justify-content: center;
  gap: 0.25rem 0.75rem;
  margin-inline-start: auto;
}

strong { font-family: var(--font-heading); font-size: 1.15rem; font-style: italic; color: #f6c969 }

button { background: var(--accent) }
button:hover { background: var(--border) }

@media (width < 700px) {
  .friend { flex-basis: 100%; margin-top: 0.4rem }
}
