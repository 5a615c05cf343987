@import "stet/look";
@import "./styles/building.css";
@import "./styles/requests.css";
@import "./styles/home.css";
@import "./styles/house_rules.css";

/* A front door's blue, which leaves green, amber and red for the neighbors' answers. */
@palette { color: #2d4f8e; gray: warm }

:root {
  --font-size: 0.9375rem;
  --font-heading: "Iowan Old Style", "Palatino Linotype", Georgia, "Liberation Serif", serif;
}

/* On a phone the menu is at the bottom, where a toast would cover it. */
@media (max-width: 56rem) { .toasts { --toasts-inset: auto 1rem 4.5rem auto } }

.account-links { flex-wrap: nowrap; min-width: 0 }
.account-links a { overflow: hidden; text-overflow: ellipsis; white-space: nowrap; color: inherit }
.dead-end h1 { font-size: 1.35rem; color: var(--foreground) }
main > .alert { max-width: none }
.short-form { max-width: 26rem }

.sign-in { width: 100%; max-width: 24rem; margin-inline: auto }
.welcome { align-content: center; align-items: center; min-height: 80dvh }
.welcome h1 { font-size: clamp(2rem, 4vw, 2.75rem); line-height: 1.1 }
.signed-out { visibility: hidden }
.sign-in-again { width: 26rem; border: 0; background: none; box-shadow: none }
.sign-in-again[open] { display: grid; gap: 1rem }
.sign-in-again > .row { order: -1 }
.sign-in-again::backdrop { background: var(--background) }
fieldset[name=code] { display: contents }

.fields {
  display: grid;
  grid-auto-flow: column;
  grid-auto-columns: 1fr;
  gap: 0.75rem;
  align-items: start;
}

.fields input, .fields select { width: 100%; min-width: 0 }

.inline-form {
  display: grid;
  grid-template-columns: 1fr auto;
  align-items: end;
  gap: 0.5rem;
  max-width: none;
}

.inline-form > button { align-self: end }
label input[role=combobox] { width: 100% }
.inline-form .form-error { grid-column: 1 / -1 }
