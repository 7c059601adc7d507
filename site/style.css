@import "stet/look";

/* A deep green, on warm paper. */
@palette { color: #14624a; gray: warm }

.sign-in { width: 100%; max-width: 24rem; margin-inline: auto }
.signed-out { visibility: hidden }
.sign-in-again { width: 26rem; border: 0; background: none; box-shadow: none }
.sign-in-again[open] { display: grid; gap: 1rem }
.sign-in-again > .row { order: -1 }
.sign-in-again::backdrop { background: var(--background) }
fieldset[name=code] { display: contents }

main > .alert { max-width: none }
dialog.confirm p { white-space: pre-line }

.times-grid { max-height: 72vh; font-variant-numeric: tabular-nums }
.times-grid :is(th, td) { padding-inline: .6rem }
.times-grid tbody td:not(:first-child) { border-inline-end: 1px solid var(--border) }
.times-grid :is(col, th) { width: auto !important }
.times-grid .held { color: var(--muted-foreground); font-style: italic }
.jumuah-grid { max-width: 20rem }
.doubtful { font-weight: 700; text-decoration: underline wavy var(--warning); text-underline-offset: 3px }

/* A click gives the grid the focus. If that scrolled the page, another day would slide under the
   pointer and be typed over. With this margin it fills the window already, so nothing scrolls. */
.times-grid [role=grid] { scroll-margin-block: 100vh }

/* A month's workspace. What's to be said about it is at the side, so it never moves the grid. */
.workspace { display: grid; gap: 1.5rem; grid-template-columns: minmax(0, 1fr) }
@media (width >= 62rem) {
  .workspace { grid-template-columns: minmax(0, 1fr) 19rem; align-items: start }
  .workspace > aside { order: 1 }
}
.hint { max-width: none }

.workspace [role=tablist] { flex-wrap: wrap; row-gap: 0 }
.workspace [role=tabpanel] { margin-top: 1rem }

.workspace aside :is(p, ul) { margin-block: 0 }
.workspace aside .card { --gap: .75rem }
.remark { margin: 0; border-inline-start: 4px solid var(--destructive) }
.remark blockquote { margin: 0; padding: 0; border: 0; color: inherit; font-size: 1.05rem }
.summary { font-size: 1.1rem; font-weight: 600 }
.points { display: grid; gap: .3rem; overflow-wrap: anywhere }
.standing > button { width: 100% }
.notice-form { gap: .5rem; max-width: none }

.prayer-card { --gap: .75rem }
.prayer-card :is(h2, p, header) { max-width: none; margin-block: 0 }
.prayer-card h2 { flex: none; margin-inline-end: .25rem; font-size: 1.25rem }
.prayer-card header { justify-content: start }
.rule-form { display: flex; flex-wrap: wrap; align-items: center; gap: .5rem; width: auto; max-width: none }
.rule-form .together { display: flex; flex-wrap: wrap; align-items: center; gap: .5rem }
.rule-form select { width: auto }
.rule-form input { width: 3.9rem; padding-inline: .45rem .2rem }
.rule-form :is(.field-error, .form-error) { order: 1; width: 100%; color: var(--destructive) }
.periods { display: grid; gap: .5rem; max-width: none; margin: 0; padding: 0; list-style: none }
.periods li { display: flex; flex-wrap: wrap; align-items: center; gap: .25rem .75rem; margin: 0; padding-top: .5rem; border-top: 1px solid var(--border) }
.period-form { width: 100%; padding: .6rem; border: 1px solid var(--border); border-radius: var(--radius) }
.period-form footer { margin: 0; padding: 0; border: 0 }
.period-form .saved-rule { order: 1; width: 100% }
.runs { display: flex; flex-wrap: wrap; gap: .4rem; margin: 0; padding: 0; list-style: none }
.runs li { margin: 0; padding: .2rem .6rem; border-radius: var(--radius); background: var(--secondary); font-variant-numeric: tabular-nums }
.runs span { margin-inline-end: .25rem; color: var(--muted-foreground) }

.notice { max-width: none; white-space: pre-line; overflow-wrap: anywhere }
mark { padding: .1rem .25rem; border-radius: 4px; background: light-dark(#f9e3a1, #5c4810); color: inherit }

.month-table { font-variant-numeric: tabular-nums }
.month-table .times { display: inline-flex; align-items: baseline; gap: .35rem }
.month-table .times > strong { padding: .1rem .25rem }
.month-table .times:has(.jumuah) { flex-wrap: wrap; row-gap: 0 }
.month-table .jumuah { color: var(--primary-text); font-size: .85em; font-weight: 600 }
.month-table .friday { color: var(--primary-text); font-weight: 700 }

@media screen {
  .following-key span { display: block }
  .month-table tr:has([aria-current]) { --row-background: var(--selected) }
}

@media screen and (width < 48rem) {
  .month-table { font-size: .8rem }
  .month-table :is(th, td) { padding-inline: .1rem }
  .month-table .times { flex-direction: column; align-items: center; gap: 0 }
}

/* A month fits on one sheet of paper. */
@media print {
  .screen-only { display: none }
  .month-table :is(th, td) { height: auto; padding-block: 0; line-height: 1.25 }
  .month-table .date { white-space: nowrap }
  main.flow { padding-block: .5rem 0 }
  mark { print-color-adjust: exact }
}
