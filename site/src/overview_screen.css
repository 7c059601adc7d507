.month-cards { display: grid; grid-template-columns: repeat(auto-fill, minmax(min(19rem, 100%), 1fr)); gap: .75rem; padding: 0; list-style: none }
.month-cards li { display: grid; margin: 0 }
.card { display: grid; align-content: start; gap: .5rem; color: inherit; text-decoration: none }
.card:hover { border-color: var(--primary-text) }
.card strong { font-size: 1.25rem }
.untouched { border-style: dashed; background: none }
