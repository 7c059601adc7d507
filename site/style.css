@import "stet/look";

/* A deep green, on warm paper. */
@palette { color: #14624a; gray: warm }

.sign-in { width: 100%; max-width: 24rem; margin-inline: auto }
.signed-out { visibility: hidden }
.sign-in-again { width: 26rem; border: 0; background: none; box-shadow: none }
.sign-in-again[open] { display: grid; gap: 1rem }
.sign-in-again > .row { order: -1 }
.sign-in-again::backdrop { background: var(--background) }
fieldset[name=code] { display: contents }

.times-grid { max-height: 72vh; font-variant-numeric: tabular-nums }
.doubtful { font-weight: 700; text-decoration: underline wavy var(--warning); text-underline-offset: 3px }

/* A click gives the grid the focus. If that scrolled the page, another day would slide under the
   pointer and be typed over. With this margin it fills the window already, so nothing scrolls. */
.times-grid [role=grid] { scroll-margin-block: 100vh }
