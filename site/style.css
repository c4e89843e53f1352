@import "stet/look";

/* Violet keeps clear of the green, amber and red that say where someone stands. */
@palette { color: #6b3fa0; gray: warm }

:root { --radius: 0.6rem; --font-size: 15px }

/* Signing in */
.doorway { max-width: 28rem; padding-top: 10vh }
.doorway > hgroup { text-align: center }
.doorway .wordmark { display: flex; gap: 0.5rem; align-items: center; justify-content: center; font-size: 2.2rem; font-weight: 700; color: var(--primary-text) }
.wordmark svg { width: 1em; height: 1em }
.signed-out { visibility: hidden }
.sign-in-again { width: 26rem; border: 0; background: none; box-shadow: none }
.sign-in-again[open] { display: grid; gap: 1rem }
.sign-in-again > .row { order: -1 }
.sign-in-again::backdrop { background: var(--background) }
fieldset[name=code] { display: contents }

/* What several screens share */
.person { display: inline-flex; gap: 0.6rem; align-items: center; color: inherit; font-weight: 500; text-decoration: none }
