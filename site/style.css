@import "stet/look";

/* A front door's blue, which leaves green, amber and red for the neighbors' answers. */
@palette { color: #2d4f8e; gray: warm }

:root { --font-heading: "Iowan Old Style", "Palatino Linotype", Georgia, "Liberation Serif", serif }

.account-links { flex-wrap: nowrap; min-width: 0 }
.account-links a { overflow: hidden; text-overflow: ellipsis; white-space: nowrap; color: inherit }
.short-form { max-width: 26rem }

.sign-in { width: 100%; max-width: 24rem; margin-inline: auto }
.signed-out { visibility: hidden }
.sign-in-again { width: 26rem; border: 0; background: none; box-shadow: none }
.sign-in-again[open] { display: grid; gap: 1rem }
.sign-in-again > .row { order: -1 }
.sign-in-again::backdrop { background: var(--background) }
fieldset[name=code] { display: contents }
