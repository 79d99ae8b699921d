@import "stet/look";

/* Blue ink on warm paper. The build works out the other colors from this one. */
@palette { color: #2f4b9c; gray: warm }

:root {
  --font-heading: "Iowan Old Style", Charter, "Bitstream Charter", "Sitka Text", Cambria, Georgia, serif;
  --font-size: 15px;
}

.short-form { max-width: 32rem }
.account-links { margin-inline-start: auto; flex-wrap: nowrap }
.account-links a { display: flex; align-items: center; gap: .5rem; color: inherit; text-decoration: none }

.sign-in { width: 100%; max-width: 24rem; margin-inline: auto }
.signed-out { visibility: hidden }
.sign-in-again { width: 26rem; border: 0; background: none; box-shadow: none }
.sign-in-again[open] { display: grid; gap: 1rem }
.sign-in-again > .row { order: -1 }
.sign-in-again::backdrop { background: var(--background) }
fieldset[name=code] { display: contents }
