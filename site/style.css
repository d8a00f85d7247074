@import "stet/look";
@import "./facade.css";
@import "./notes.css";

/* The colors are brick and paper, with lamplight for the windows that a note reaches. */
@palette { color: #a8452c; gray: warm }

:root {
  --font-heading: "Iowan Old Style", Charter, "Palatino Linotype", Georgia, serif;
  --paper: #f5eee1;
  --brick: #c4795c;
  --sidewalk: #cfc4b4;
  --lamplight: #ffd66b;
}

@media (prefers-color-scheme: dark) {
  :root { --paper: #26211d; --brick: #6b3c2c; --sidewalk: #4a423b }
}

.shell > main { max-width: 76rem }
.brand { font-family: var(--font-heading); font-size: 1.1rem }
time { white-space: nowrap }
h1, h2 { overflow-wrap: anywhere }

td .person { flex-wrap: wrap }
.person { display: inline-flex; align-items: center; gap: .5rem; color: inherit; text-decoration: none }
.panel { display: grid; grid-template-columns: minmax(0, 1fr); gap: 1rem; padding: 1.25rem; border-radius: 1rem; background: var(--paper) }
.panel > * { margin-block: 0 }
.side-by-side { display: grid; grid-auto-flow: column; grid-auto-columns: minmax(0, 1fr); gap: .75rem }
.settings { max-width: 32rem }

.welcome { display: grid; grid-template-columns: minmax(0, 1fr); align-content: center; align-items: center; gap: 2rem 4rem; max-width: 64rem; min-height: 100dvh; margin-inline: auto; padding: 2rem 1rem }
.welcome > hgroup { text-align: center }
.welcome h1 { font-size: clamp(1.9rem, 5vw, 2.75rem); line-height: 1.15 }
.welcome hgroup > p { margin-top: .5rem; font-size: 1.1rem; text-wrap: balance }

@media (width >= 56rem) {
  .welcome { grid-template-columns: minmax(0, 1fr) 22rem }
  .welcome > .sign-in { grid-row: span 2 }
}

.sign-in { width: 100%; max-width: 24rem; margin-inline: auto }
.sign-in button { width: 100% }
.signed-out { visibility: hidden }
.sign-in-again { width: 26rem; border: 0; background: none; box-shadow: none }
.sign-in-again[open] { display: grid; gap: 1rem }
.sign-in-again > .row { order: -1 }
.sign-in-again::backdrop { background: var(--background) }
fieldset[name=code] { display: contents }
