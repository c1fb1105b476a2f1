@import "stet/look";

@palette { color: #4f46c8; gray: warm }

/* Everywhere in the app, green is what you give and amber is what you get. */
:root {
  --font-size: 0.9375rem;
  --radius: 0.75rem;
  --font-heading: "Iowan Old Style", Charter, Georgia, serif;
  --give: light-dark(#1f9573, #3dbb96);
  --give-fill: light-dark(#cdeee1, #17463a);
  --give-text: light-dark(#0b4a38, #bdf0de);
  --get: light-dark(#dd8a16, #e9a53f);
  --get-fill: light-dark(#fde7bd, #533a12);
  --get-text: light-dark(#663c00, #fde3b3);
}

main, dialog { overflow-wrap: anywhere }
.list > li { align-items: center }
.narrow-screen { width: 100%; max-width: 30rem; margin-inline: auto }
.eyebrow { color: var(--primary-text); font-size: 0.8rem; font-weight: 600; letter-spacing: 0.04em }

.sign-in { width: 100%; max-width: 24rem; margin-inline: auto }
.signed-out { visibility: hidden }
.sign-in-again { width: 26rem; border: 0; background: none; box-shadow: none }
.sign-in-again[open] { display: grid; gap: 1rem }
.sign-in-again > .row { order: -1 }
.sign-in-again::backdrop { background: var(--background) }
fieldset[name=code] { display: contents }

/* A heading keeps its menu beside it, even on a phone. */
.with-menu { display: grid; grid-template-columns: minmax(0, 1fr) auto; align-items: center }

.with-aside { display: grid; grid-template-columns: minmax(0, 1fr); gap: 1.5rem 2rem; align-items: start }
@media (min-width: 60rem) {
  .with-aside { grid-template-columns: minmax(0, 1fr) 20rem }
}
