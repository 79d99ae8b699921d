@import "stet/look";

/* Blue ink on warm paper. The build works out the other colors from this one. */
@palette { color: #2f4b9c; gray: warm }

:root {
  --font-heading: "Iowan Old Style", Charter, "Bitstream Charter", "Sitka Text", Cambria, Georgia, serif;
  --font-size: 15px;
}

/* An email address has no spaces to wrap at, and its end may be what tells it from another. */
.address { overflow-wrap: anywhere }

/* A list's row cuts its small print short, and that would include a dialog that the row draws. */
.field-error { white-space: normal }

.short-form { max-width: 32rem }
.account-links { flex-wrap: nowrap; justify-content: space-between }
.account-links a { display: flex; align-items: center; gap: .5rem; color: inherit; text-decoration: none }

.sign-in { width: 100%; max-width: 24rem; margin-inline: auto }
.signed-out { visibility: hidden }
.sign-in-again { width: 26rem; border: 0; background: none; box-shadow: none }
.sign-in-again[open] { display: grid; gap: 1rem }
.sign-in-again > .row { order: -1 }
.sign-in-again::backdrop { background: var(--background) }
fieldset[name=code] { display: contents }

/* Each kind of work keeps one color on every screen. */
.kind-0 { --kind: light-dark(#2f5fc4, #8fb0f5) }
.kind-1 { --kind: light-dark(#9c3587, #e59ad6) }
.kind-2 { --kind: light-dark(#0b7480, #66c9d4) }
.kind-3 { --kind: light-dark(#a4520f, #f0a868) }
.kind-4 { --kind: light-dark(#6647c2, #b5a1f2) }
.kind-5 { --kind: light-dark(#587013, #b0cc66) }
.kind-6 { --kind: light-dark(#b23350, #f297aa) }
.kind-7 { --kind: light-dark(#59636e, #aeb7c2) }

.bundles { display: grid; gap: 1rem; grid-template-columns: repeat(auto-fill, minmax(min(13rem, 45%), 1fr)) }

/* A piece of writing, with its verdicts and instructions in the margin. */
.desk { display: grid; gap: 2rem; grid-template-columns: minmax(0, 1fr); align-items: start }
@media (min-width: 62rem) { .desk { grid-template-columns: minmax(0, 1fr) 21rem } }
