/* The home screen. */

.pile h2 { margin: 0.5rem 0 0.75rem; font-size: 1.15rem }

.pile ul {
  display: grid;
  grid-template-columns: repeat(auto-fill, minmax(min(26rem, 100%), 1fr));
  gap: 0.75rem;
  margin: 0;
  padding: 0;
  list-style: none;
}

.pile li { display: grid; margin: 0 }

.request-card {
  display: flex;
  align-items: center;
  gap: 1rem;
  padding: 0.9rem;
  color: inherit;
  text-decoration: none;
}

.request-card:hover { border-color: var(--ring) }
.request-card > div { display: grid; justify-items: start; gap: 0.35rem; min-width: 0 }
.request-card h3 { margin: 0; font-size: 1.05rem; overflow-wrap: anywhere }
.request-card p { display: flex; margin: 0; gap: 0.4rem; font-size: 0.85rem }
.request-card p svg { flex: none; margin-top: 0.15rem }

:is(.pile-to_answer, .pile-to_issue) .request-card {
  border-color: var(--primary-text);
  box-shadow: 0 0 0 3px var(--selected);
}

.thumbnail { flex: none; width: 5.25rem; height: 5.25rem }
.thumbnail rect { fill: var(--fill, #fffdf9) }
.thumbnail .backdrop { fill: var(--brick) }
.thumbnail .is-mine { fill: var(--primary) }
.thumbnail :is(.is-bystander, .is-vacant) { fill: #00000030 }

.thumbnail :is(.is-success, .is-warning, .is-danger, .is-mine) {
  stroke: #fffaf0;
  stroke-width: 0.5;
}
