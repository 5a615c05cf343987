/* The house rules, on their own screen and wherever one is quoted. */

.house-rules { display: grid; gap: 0.75rem; max-width: 48rem; padding: 0; list-style: none }

.house-rules li {
  display: grid;
  grid-template-columns: auto minmax(0, 1fr) auto;
  align-items: start;
  gap: 1rem;
  margin: 0;
  padding: 0.9rem;
}

.rule-text { display: grid; gap: 0.25rem; min-width: 0 }
.rule-text h2 { margin: 0; font-size: 1.05rem }
.rule-text p { margin: 0 }

.rule-text.quoted {
  padding: 0.75rem 1rem;
  border-radius: var(--radius);
  background: var(--secondary);
}
