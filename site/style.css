@import "stet/look";

/* A front door's blue, which leaves green, amber and red for the neighbors' answers. */
@palette { color: #2d4f8e; gray: warm }

:root {
  --font-size: 0.9375rem;
  --font-heading: "Iowan Old Style", "Palatino Linotype", Georgia, "Liberation Serif", serif;
}

.account-links { flex-wrap: nowrap; min-width: 0 }
.account-links a { overflow: hidden; text-overflow: ellipsis; white-space: nowrap; color: inherit }
.short-form { max-width: 26rem }

.sign-in { width: 100%; max-width: 24rem; margin-inline: auto }
.signed-out { visibility: hidden }
.sign-in-again { width: 26rem; border: 0; background: none; box-shadow: none }
.sign-in-again[open] { display: grid; gap: 1rem }
.sign-in-again > .row { order: -1 }
.sign-in-again::backdrop { background: var(--background) }
fieldset[name=code] { display: contents }
.fields { display: grid; grid-auto-flow: column; grid-auto-columns: 1fr; gap: 0.75rem; align-items: start }
.fields input, .fields select { width: 100%; min-width: 0 }
.inline-form { display: grid; grid-template-columns: 1fr auto; align-items: end; gap: 0.5rem }
.inline-form > button { align-self: end }
.inline-form input { width: 100% }
.inline-form .form-error { grid-column: 1 / -1 }

/* The building in cross-section. */

:root {
  --brick: light-dark(#b5654a, #5b382d);
  --mortar: light-dark(#ffffff2e, #00000030);
  --stone: light-dark(#5d5048, #8b7f75);
  --sky: light-dark(#e9f0f8, #171d28);
  --lit: light-dark(#fffaf0, #2f2b26);
  --unlit: light-dark(#e3ddd6, #1c1a19);
}

.facade-scroller {
  overflow-x: auto;
  padding: 2.75rem 2.5rem 0 0.5rem;
  border-bottom: 0.5rem solid var(--stone);
  border-radius: 0.75rem 0.75rem 0.25rem 0.25rem;
  background: linear-gradient(var(--sky), color-mix(in srgb, var(--sky) 35%, var(--background)));
}

.facade {
  display: grid;
  grid-template-columns: 2rem repeat(var(--positions), minmax(5.25rem, 10.5rem));
  grid-template-rows: repeat(var(--floors), minmax(4.25rem, auto));
  justify-content: safe center;
  gap: 0.6rem;
  padding-bottom: 0.6rem;
}

.wall {
  position: relative;
  grid-area: 1 / 2 / -1 / -1;
  margin: -0.6rem;
  background: repeating-linear-gradient(transparent 0 9px, var(--mortar) 9px 10px), var(--brick);
}

/* The cornice. */
.wall::before {
  content: "";
  position: absolute;
  inset: -0.7rem -0.45rem auto;
  height: 0.7rem;
  border-radius: 3px 3px 0 0;
  background: var(--stone);
}

.floor-number {
  grid-column: 1;
  align-self: center;
  padding-right: 0.6rem;
  text-align: right;
  font-size: 0.8rem;
  color: var(--muted-foreground);
}

.cell { position: relative; display: grid; min-width: 0 }

.door {
  display: flex;
  flex-direction: column;
  align-items: stretch;
  justify-content: start;
  gap: 0.1rem;
  min-width: 0;
  padding: 0.5rem 0.65rem;
  border-radius: 4px;
  background: var(--lit);
  color: var(--foreground);
  line-height: 1.25;
  text-align: left;
  white-space: normal;
  overflow-wrap: anywhere;
}

.door strong { font-family: var(--font-heading); font-size: 1.15rem }
.door small { font-size: 0.8rem; color: var(--muted-foreground) }
.door.vacant { background: var(--unlit) }
.door.vacant small { font-style: italic }
.door.mine { background: var(--primary); color: var(--primary-foreground) }
.door.mine small { color: inherit }
button.door:hover { outline: 3px solid var(--ring) }

.gap { display: grid; place-items: center; border: 1px dashed #fff8; border-radius: 4px; color: #fffc }
.gap:hover { background: #fff2 }

@media (max-width: 40rem) {
  .facade-scroller { padding: 2rem 1.25rem 0 0 }
  .facade { grid-template-columns: 1.5rem repeat(var(--positions), minmax(5.25rem, 10.5rem)) }
  .door { padding: 0.4rem }
}
