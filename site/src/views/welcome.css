ol {
  display: grid;
  grid-template-columns: repeat(auto-fit, minmax(13rem, 1fr));
  gap: 1rem;
  width: 100%;
  max-width: 56rem;
  margin: 1.5rem 0;
  padding: 0;
  counter-reset: step;
}

li {
  display: grid;
  grid-template-rows: auto 1fr auto;
  gap: 0.75rem;
  margin: 0;
  padding: 1.25rem;
  border: 1px solid var(--border);
  border-radius: 12px;
  background: var(--card);
  counter-increment: step;
}

li::before { content: counter(step); font: 600 2rem var(--font-heading); color: var(--primary-text) }
