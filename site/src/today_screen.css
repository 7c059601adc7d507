.hero {
  display: flex; flex-wrap: wrap; align-items: end; justify-content: space-between; gap: 1.25rem 2rem;
  padding: clamp(1.25rem, 4vw, 2.75rem); border-radius: calc(var(--radius) * 2); color: #fff;
  background: url(./stars.svg) center / 72px, linear-gradient(115deg, #0b3d2e, #14624a);
}
.hero h1 { color: inherit; font-size: clamp(1.6rem, 4vw, 2.6rem) }
.hero p { margin: 0; color: #d3e8de; font-size: 1.05rem }
.upcoming { display: grid }
.upcoming strong { color: #f6d98b; font-size: clamp(1.8rem, 4.5vw, 3rem); line-height: 1.15 }

.slots { display: grid; grid-template-columns: repeat(5, 1fr); gap: .75rem; margin-bottom: 0; padding: 0; list-style: none; font-variant-numeric: tabular-nums }
.slots li { display: flex; flex-direction: column; align-items: center; gap: .15rem; margin: 0; padding: 1.25rem .5rem; text-align: center }
.slots li[aria-current] { border-color: var(--primary-text); background: var(--selected); box-shadow: 0 0 0 1px var(--primary-text) }
.slots h2 { margin: 0; font-size: 1.25rem }
.arabic { color: var(--primary-text); font-size: 1.15rem }
.gathering { font-size: clamp(2rem, 4vw, 3rem); letter-spacing: -.02em; line-height: 1.25 }
.gathering small { display: block; margin-top: .5rem; color: var(--muted-foreground); font-size: .85rem; font-weight: 400; letter-spacing: 0 }
.begins, .follows, .outlook { color: var(--muted-foreground) }
.outlook { display: grid; justify-items: center; gap: .3rem; margin-top: .6rem }
.outlook .badge { height: auto; white-space: normal }
.outlook:empty { display: none }

.notes { display: flex; flex-wrap: wrap; gap: .75rem; margin-top: .75rem }
.notes .card { display: flex; flex: 1 1 20rem; gap: .9rem; font-size: 1.05rem }
.notes :global(svg) { flex: none; width: 1.6rem; height: 1.6rem; color: var(--primary-text) }
.notes h2 { margin: 0 0 .3rem; font-size: 1.15rem }
.notes p { margin: 0 }

@media (width < 48rem) {
  .slots { grid-template-columns: 1fr; gap: .5rem }
  .slots li { display: grid; grid-template-columns: auto 1fr auto; gap: 0 .6rem; padding: .6rem 1rem; text-align: start }
  .arabic { justify-self: start; font-size: 1rem }
  .gathering { grid-area: 1 / 3; justify-self: end }
  .gathering small { display: inline }
  .begins { grid-area: 2 / 1 / auto / 3; align-self: start }
  .outlook { grid-area: 2 / 3; justify-items: end; margin: 0 }
  .follows { grid-area: 3 / 1 / auto / -1 }
  .outlook.wordy { grid-area: 4 / 1 / auto / -1; justify-items: start; margin-top: .3rem }
}
