/* The screens for asking, answering and deciding. */

.halves {
  display: grid;
  grid-template-columns: repeat(2, minmax(0, 1fr));
  gap: 2.5rem;
  align-items: start;
  max-width: none;
}

.written { white-space: pre-wrap; overflow-wrap: anywhere }

.request-header {
  display: flex;
  flex-wrap: nowrap;
  align-items: center;
  justify-content: start;
  gap: 1rem;
}

.request-header h1 { overflow-wrap: anywhere }

.topic-icon {
  display: grid;
  flex: none;
  place-items: center;
  width: 2.75rem;
  height: 2.75rem;
  border-radius: 0.6rem;
  background: var(--selected);
  color: var(--primary-text);
}

.topic-icon svg { width: 1.4rem; height: 1.4rem }

/* Radio buttons and checkboxes drawn as tiles. */
.choices { display: grid; gap: 0.5rem; min-width: 0; padding: 0; border: 0 }
.choices.three { grid-template-columns: repeat(3, minmax(0, 1fr)) }
.choices.four { grid-template-columns: repeat(4, minmax(0, 1fr)) }
.choices legend { margin-bottom: 0.5rem; padding: 0 }

.choices label {
  position: relative;
  display: grid;
  grid-template-columns: 1fr;
  grid-template-rows: 1fr;
  align-items: stretch;
  height: 100%;
  margin: 0;
}

.choices input {
  position: absolute;
  inset: 0;
  width: 100%;
  height: 100%;
  margin: 0;
  opacity: 0;
  cursor: pointer;
}

.choices label > span {
  display: grid;
  place-items: center;
  gap: 0.35rem;
  padding: 0.75rem 0.25rem;
  border: 1px solid var(--input);
  border-radius: var(--radius);
  background: var(--card);
  text-align: center;
}

.choices svg { width: 1.35rem; height: 1.35rem; color: var(--tone, var(--primary-text)) }
.choices input:disabled { cursor: not-allowed }
.choices input:disabled + span { border-style: dashed }
.choices input:hover + span { background: var(--muted) }
.choices input:focus-visible + span { outline: 2px solid var(--ring); outline-offset: 2px }

.choices input:checked + span {
  border-color: var(--tone, var(--primary-text));
  box-shadow: inset 0 0 0 1px var(--tone, var(--primary-text));
  background: var(--tint, var(--selected));
}

/* A tick shows that several can be picked. */
.choices input[type=checkbox]:checked + span::before {
  content: "✓" / "";
  position: absolute;
  top: 0.2rem;
  left: 0.5rem;
  color: var(--primary-text);
  pointer-events: none;
}

@media (max-width: 56rem) {
  .halves { grid-template-columns: minmax(0, 1fr); gap: 1.5rem }
  .choices label > span { font-size: 0.85rem }
}

.halves .stack { --gap: 1.25rem }
.halves h2 { margin: 0; font-size: 1.15rem }
.halves .card.stack { --gap: 0.75rem }
.answer.needed { border-color: var(--primary-text); box-shadow: 0 0 0 3px var(--selected) }

.conversation ol { display: grid; gap: 1rem; margin: 0; padding: 0; list-style: none }

.conversation li {
  display: grid;
  grid-template-columns: auto minmax(0, 1fr) auto;
  gap: 0.75rem;
  align-items: start;
}

.conversation .deed { padding-top: 0.3rem; overflow-wrap: anywhere }
.conversation time { padding-top: 0.4rem; font-size: 0.8rem }

.conversation .written {
  width: fit-content;
  margin-top: 0.35rem;
  padding: 0.5rem 0.75rem;
  border-radius: 0 0.6rem 0.6rem;
  background: var(--secondary);
}

.halves .asked-before { --gap: 0.25rem }
.asked-before li { flex-wrap: wrap; gap: 0.25rem 1rem }
.asked-before li > div { flex: 1 1 12rem; min-width: 0; overflow-wrap: anywhere }

.standing { border-inline-start: 4px solid var(--tone, var(--input)) }
.standing h2 { display: flex; align-items: center; gap: 0.5rem }
.standing h2 svg { flex: none; color: var(--tone, var(--muted-foreground)) }
.standing .row:empty { display: none }
.is-primary { --tone: var(--primary-text); --tint: var(--selected) }

.permit {
  display: grid;
  gap: 0.75rem;
  padding: 1.25rem 1.5rem 1.5rem;
  border: 4px double var(--success);
  border-radius: 4px;
  background: var(--lit);
}

.permit :is(header, header p, h2) { margin: 0 }

.permit header {
  display: flex;
  align-items: center;
  gap: 0.5rem;
  font-weight: 600;
  color: var(--success);
}

.permit h2 { font-family: var(--font-heading); font-size: 1.5rem; overflow-wrap: anywhere }

.permit dl {
  display: grid;
  grid-template-columns: auto minmax(0, 1fr);
  gap: 0.35rem 1.25rem;
  align-items: baseline;
  margin: 0;
}

.permit dt { color: var(--muted-foreground) }
.permit dd { margin: 0 }

/* A printed permission leaves out the neighbors' notes and other requests, as it may be pinned up. */
@media print {
  main:has(.permit)
    :is(.request-header, .standing, .conversation, .close-up, .asked-before, .permit button) {
    display: none;
  }

  .halves { display: block }
  .account-links { display: none }
}
