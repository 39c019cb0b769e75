@import "stet/look";

/* The page itself is river blue, which leaves red, amber and green to mean one thing each. */
@palette { color: #155e8c; gray: cool }

:root { --font-size: 16px }

.account { display: flex; align-items: center; gap: .5rem; color: inherit; text-decoration: none }
.form-dialog { width: 30rem }
.alone { max-width: 28rem; padding-top: 8vh }
.alone > .brand { display: flex; justify-content: center; align-items: center; gap: .5rem; font-size: 1.25rem; font-weight: 650; text-decoration: none }

.signed-out { visibility: hidden }
.sign-in-again { width: 26rem; border: 0; background: none; box-shadow: none }
.sign-in-again[open] { display: grid; gap: 1rem }
.sign-in-again > .row { order: -1 }
.sign-in-again::backdrop { background: var(--background) }
fieldset[name=code] { display: contents }
