@import "stet/look";

/* A front door's blue, which leaves green, amber and red for the neighbors' answers. */
@palette { color: #2d4f8e; gray: warm }

:root {
  --font-size: 0.9375rem;
  --font-heading: "Iowan Old Style", "Palatino Linotype", Georgia, "Liberation Serif", serif;
}

.account-links { flex-wrap: nowrap; min-width: 0 }
.account-links a { overflow: hidden; text-overflow: ellipsis; white-space: nowrap; color: inherit }
.short-form { max-width: 26rem }

.sign-in { width: 100%; max-width: 24rem; margin-inline: auto }
.signed-out { visibility: hidden }
.sign-in-again { width: 26rem; border: 0; background: none; box-shadow: none }
.sign-in-again[open] { display: grid; gap: 1rem }
.sign-in-again > .row { order: -1 }
.sign-in-again::backdrop { background: var(--background) }
fieldset[name=code] { display: contents }
.fields { display: grid; grid-auto-flow: column; grid-auto-columns: 1fr; gap: 0.75rem; align-items: start }
.fields input, .fields select { width: 100%; min-width: 0 }
.inline-form { display: grid; grid-template-columns: 1fr auto; align-items: end; gap: 0.5rem }
.inline-form > button { align-self: end }
.inline-form input { width: 100% }
.inline-form .form-error { grid-column: 1 / -1 }

/* The building in cross-section. */

:root {
  --brick: light-dark(#b5654a, #5b382d);
  --mortar: light-dark(#ffffff2e, #00000030);
  --stone: light-dark(#5d5048, #8b7f75);
  --sky: light-dark(#e9f0f8, #171d28);
  --lit: light-dark(#fffaf0, #2f2b26);
  --unlit: light-dark(#e3ddd6, #1c1a19);
}

.facade-scroller {
  overflow-x: auto;
  padding: 2.75rem 2.5rem 0 0.5rem;
  border-bottom: 0.5rem solid var(--stone);
  border-radius: 0.75rem 0.75rem 0.25rem 0.25rem;
  background: linear-gradient(var(--sky), color-mix(in srgb, var(--sky) 35%, var(--background)));
}

.facade {
  display: grid;
  grid-template-columns: 2rem repeat(var(--positions), minmax(5.25rem, 10.5rem));
  grid-template-rows: repeat(var(--floors), minmax(4.25rem, auto));
  justify-content: safe center;
  gap: 0.6rem;
  padding-bottom: 0.6rem;
}

.wall {
  position: relative;
  grid-area: 1 / 2 / -1 / -1;
  margin: -0.6rem;
  background: repeating-linear-gradient(transparent 0 9px, var(--mortar) 9px 10px), var(--brick);
}

/* The cornice. */
.wall::before {
  content: "";
  position: absolute;
  inset: -0.7rem -0.45rem auto;
  height: 0.7rem;
  border-radius: 3px 3px 0 0;
  background: var(--stone);
}

.floor-number {
  grid-column: 1;
  align-self: center;
  padding-right: 0.6rem;
  text-align: right;
  font-size: 0.8rem;
  color: var(--muted-foreground);
}

.cell { position: relative; display: grid; min-width: 0 }

.door {
  display: flex;
  flex-direction: column;
  align-items: stretch;
  justify-content: start;
  gap: 0.1rem;
  min-width: 0;
  padding: 0.5rem 0.65rem;
  border-radius: 4px;
  background: var(--lit);
  color: var(--foreground);
  line-height: 1.25;
  text-align: left;
  white-space: normal;
  overflow-wrap: anywhere;
}

.door strong { font-family: var(--font-heading); font-size: 1.15rem }
.door small { font-size: 0.8rem; color: var(--muted-foreground) }
.door.is-vacant { background: var(--unlit) }
.door.is-vacant small { font-style: italic }
.door.is-mine { background: var(--primary); color: var(--primary-foreground) }
.door.is-mine :is(small, .mark) { color: inherit }
button.door:hover { outline: 3px solid var(--ring) }

.gap { display: grid; place-items: center; border: 1px dashed #fff8; border-radius: 4px; color: #fffc }
.gap:hover { background: #fff2 }

@media (max-width: 40rem) {
  .facade-scroller { padding: 2rem 1.25rem 0 0 }
  .facade { grid-template-columns: 1.5rem repeat(var(--positions), minmax(5.25rem, 10.5rem)) }
  .door { padding: 0.4rem }
}

/* A request's diagram. Each answer has an icon and words as well as its color. */

.close-up { padding: 1.75rem 2rem 1rem 0; border-bottom: 0; border-radius: 0.75rem }
.close-up .facade { grid-template-rows: repeat(var(--floors), minmax(5.75rem, auto)) }
.close-up .wall { border-radius: 8px }
.close-up .wall::before { content: none }

.door .mark {
  display: flex;
  gap: 0.3rem;
  margin-top: auto;
  padding-top: 0.35rem;
  font-size: 0.8rem;
  font-weight: 600;
  color: var(--tone, var(--muted-foreground));
}

.door .mark svg { flex: none; width: 1rem; height: 1rem }
.is-success { --tone: var(--success); --tint: var(--success-soft) }
.is-warning { --tone: var(--warning); --tint: var(--warning-soft) }
.is-danger { --tone: var(--destructive); --tint: var(--destructive-soft) }
.door:is(.is-success, .is-warning, .is-danger) { background: var(--tint); box-shadow: inset 0 -4px var(--tone) }
.door.is-bystander { background: #00000038; color: #fffd }

@media (max-width: 40rem) {
  .close-up { padding: 1.25rem 1rem 0.6rem 0 }
}

/* Requests. */

.halves { display: grid; grid-template-columns: repeat(2, minmax(0, 1fr)); gap: 2.5rem; align-items: start; max-width: none }
.written { white-space: pre-wrap; overflow-wrap: anywhere }
.request-header { display: flex; flex-wrap: nowrap; align-items: center; justify-content: start; gap: 1rem }
.request-header h1 { overflow-wrap: anywhere }

.topic-icon {
  display: grid;
  flex: none;
  place-items: center;
  width: 2.75rem;
  height: 2.75rem;
  border-radius: 0.6rem;
  background: var(--selected);
  color: var(--primary-text);
}

.topic-icon svg { width: 1.4rem; height: 1.4rem }

/* Radio buttons drawn as tiles. */
.choices { display: grid; gap: 0.5rem; min-width: 0; padding: 0; border: 0 }
.choices.three { grid-template-columns: repeat(3, minmax(0, 1fr)) }
.choices.four { grid-template-columns: repeat(4, minmax(0, 1fr)) }
.choices legend { margin-bottom: 0.5rem; padding: 0 }
.choices label { position: relative; display: grid; grid-template-columns: 1fr; align-items: stretch; margin: 0 }
.choices input { position: absolute; inset: 0; width: 100%; height: 100%; margin: 0; opacity: 0; cursor: pointer }

.choices label > span {
  display: grid;
  place-items: center;
  gap: 0.35rem;
  padding: 0.75rem 0.25rem;
  border: 1px solid var(--input);
  border-radius: var(--radius);
  background: var(--card);
  text-align: center;
}

.choices svg { width: 1.35rem; height: 1.35rem; color: var(--tone, var(--primary-text)) }
.choices input:hover + span { background: var(--muted) }
.choices input:focus-visible + span { outline: 2px solid var(--ring); outline-offset: 2px }

.choices input:checked + span {
  border-color: var(--tone, var(--primary-text));
  box-shadow: inset 0 0 0 1px var(--tone, var(--primary-text));
  background: var(--tint, var(--selected));
  font-weight: 600;
}

@media (max-width: 56rem) {
  .halves { grid-template-columns: minmax(0, 1fr); gap: 1.5rem }
}

.halves .stack { --gap: 1.25rem }
.halves h2 { margin: 0; font-size: 1.15rem }
.halves .card.stack { --gap: 0.75rem }
.answer.needed { border-color: var(--primary-text); box-shadow: 0 0 0 3px var(--selected) }

.conversation ol { display: grid; gap: 1rem; margin: 0; padding: 0; list-style: none }
.conversation li { display: grid; grid-template-columns: auto minmax(0, 1fr) auto; gap: 0.75rem; align-items: start }
.conversation .deed { padding-top: 0.3rem; overflow-wrap: anywhere }
.conversation time { padding-top: 0.4rem; font-size: 0.8rem }
.conversation .written { width: fit-content; margin-top: 0.35rem; padding: 0.5rem 0.75rem; border-radius: 0 0.6rem 0.6rem; background: var(--secondary) }

.standing { border-inline-start: 4px solid var(--tone, var(--input)) }
.standing h2 { display: flex; align-items: center; gap: 0.5rem }
.standing h2 svg { flex: none; color: var(--tone, var(--muted-foreground)) }
.standing .row:empty { display: none }
.is-primary { --tone: var(--primary-text); --tint: var(--selected) }

.permit { display: grid; gap: 0.75rem; padding: 1.25rem 1.5rem 1.5rem; border: 4px double var(--success); border-radius: 4px; background: var(--lit) }
.permit header { display: flex; align-items: center; gap: 0.5rem; font-weight: 600; color: var(--success) }
.permit h2 { font-family: var(--font-heading); font-size: 1.5rem; overflow-wrap: anywhere }
.permit dl { display: grid; grid-template-columns: auto minmax(0, 1fr); gap: 0.35rem 1.25rem; margin: 0 }
.permit dt { color: var(--muted-foreground) }
.permit dd { margin: 0 }

/* A printed permission leaves out the neighbors' notes, since it may be pinned up. */
@media print {
  main:has(.permit) :is(.request-header, .standing, .conversation, .close-up, .permit button) { display: none }
  .halves { display: block }
}

/* The home screen. */

.pile h2 { margin: 0.5rem 0 0.75rem; font-size: 1.15rem }
.pile ul { display: grid; grid-template-columns: repeat(auto-fill, minmax(min(26rem, 100%), 1fr)); gap: 0.75rem; margin: 0; padding: 0; list-style: none }
.pile li { display: grid; margin: 0 }
.request-card { display: flex; align-items: center; gap: 1rem; padding: 0.9rem; color: inherit; text-decoration: none }
.request-card:hover { border-color: var(--ring) }
.request-card > div { display: grid; justify-items: start; gap: 0.35rem; min-width: 0 }
.request-card h3 { margin: 0; font-size: 1.05rem; overflow-wrap: anywhere }
.request-card p { display: flex; gap: 0.4rem; font-size: 0.85rem }
.request-card p svg { flex: none; margin-top: 0.15rem }
:is(.pile-to_answer, .pile-to_issue) .request-card { border-color: var(--primary-text); box-shadow: 0 0 0 3px var(--selected) }

.thumbnail { flex: none; width: 5.25rem; height: 5.25rem }
.thumbnail rect { fill: var(--tone, var(--lit)) }
.thumbnail .backdrop { fill: var(--brick) }
.thumbnail .is-mine { fill: var(--primary) }
.thumbnail :is(.is-bystander, .is-vacant) { fill: #00000030 }
.thumbnail :is(.is-success, .is-warning, .is-danger, .is-mine) { stroke: #fffaf0; stroke-width: 0.5 }
.thumbnail .is-success { fill: var(--success-mark) }
.thumbnail .is-warning { fill: #f0b429 }
.thumbnail .is-neutral { fill: #fffaf0 }
