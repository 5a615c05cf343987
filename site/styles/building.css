/* The building in cross-section. */

:root {
  --brick: light-dark(#b5654a, #6b5147);
  --mortar: light-dark(#ffffff2e, #00000030);
  --stone: light-dark(#5d5048, #8b7f75);
  --sky: light-dark(#e9f0f8, #171d28);
  --lit: light-dark(#fffdf9, #2f2b26);
  --unlit: light-dark(#e3ddd6, #1c1a19);
}

.facade-scroller {
  overflow-x: auto;
  padding: 2.75rem 2.5rem 0 0.5rem;
  border-bottom: 0.5rem solid var(--stone);
  border-radius: 0.75rem 0.75rem 0.25rem 0.25rem;
  background: linear-gradient(var(--sky), color-mix(in srgb, var(--sky) 35%, var(--background)));
}

.facade {
  display: grid;
  grid-template-columns: 2rem repeat(var(--positions), minmax(5.25rem, 10.5rem));
  grid-template-rows: repeat(var(--floors), minmax(4.25rem, auto));
  justify-content: center;
  min-width: min-content;
  gap: 0.6rem;
  padding-bottom: 0.6rem;
}

.wall {
  position: relative;
  grid-area: 1 / 2 / -1 / -1;
  margin: -0.6rem;
  background: repeating-linear-gradient(transparent 0 9px, var(--mortar) 9px 10px), var(--brick);
}

/* The cornice. */
.wall::before {
  content: "";
  position: absolute;
  inset: -0.7rem -0.45rem auto;
  height: 0.7rem;
  border-radius: 3px 3px 0 0;
  background: var(--stone);
}

.floor-number {
  grid-column: 1;
  align-self: center;
  padding-right: 0.6rem;
  text-align: right;
  font-size: 0.8rem;
  color: var(--muted-foreground);
}

.cell { position: relative; display: grid; min-width: 0 }

.door {
  display: flex;
  flex-direction: column;
  align-items: stretch;
  justify-content: start;
  gap: 0.1rem;
  min-width: 0;
  padding: 0.5rem 0.65rem;
  border-radius: 4px;
  background: var(--lit);
  color: var(--foreground);
  line-height: 1.25;
  text-align: left;
  white-space: normal;
  overflow-wrap: anywhere;
}

.door strong { font-family: var(--font-heading); font-size: 1.15rem }
.door small { font-size: 0.8rem; color: var(--muted-foreground) }
.door.is-vacant { background: var(--unlit) }
.door.is-vacant small { font-style: italic }
.door.is-mine { background: var(--primary); color: var(--primary-foreground) }
.door.is-mine :is(small, .mark) { color: inherit }
button.door:hover { outline: 3px solid var(--ring) }

.gap {
  display: grid;
  place-items: center;
  border: 1px dashed #fff8;
  border-radius: 4px;
  color: #fffc;
}

.gap:hover { background: #fff2 }

@media (max-width: 40rem) {
  .facade-scroller { padding: 2rem 1.25rem 0 0 }
  .facade { grid-template-columns: 1.5rem repeat(var(--positions), minmax(5.25rem, 10.5rem)) }
  .door { padding: 0.4rem }
}

/* A request's diagram. Each answer has an icon and words as well as its color. */

.close-up { padding: 1.75rem 2rem 1rem 0; border-bottom: 0; border-radius: 0.75rem }
.close-up .facade { grid-template-rows: repeat(var(--floors), minmax(5.75rem, auto)) }
.close-up .wall { border-radius: 8px }
.close-up .wall::before { content: none }

.door .mark {
  display: flex;
  gap: 0.3rem;
  margin-top: auto;
  padding-top: 0.35rem;
  font-size: 0.8rem;
  font-weight: 600;
  color: var(--tone, var(--muted-foreground));
}

.door .mark svg { flex: none; width: 1rem; height: 1rem }
.is-success { --tone: var(--success); --tint: var(--success-soft); --fill: var(--success-mark) }
.is-warning { --tone: var(--warning); --tint: var(--warning-soft); --fill: #f0b429 }

.is-danger {
  --tone: var(--destructive);
  --tint: var(--destructive-soft);
  --fill: var(--destructive-fill);
}

.door:is(.is-success, .is-warning, .is-danger) {
  background: color-mix(in oklab, var(--tint) 88%, var(--fill));
  box-shadow: inset 0 -5px var(--fill);
}

.door.is-bystander { background: #00000038; color: #fffd }

@media (max-width: 40rem) {
  .close-up { padding: 1.25rem 1rem 0.6rem 0 }
}
