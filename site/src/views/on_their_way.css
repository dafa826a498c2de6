.away { display: grid; gap: .25rem; padding: 1rem 1.25rem .5rem }
h2 { font-size: 1.25rem }
ul { margin: 0; padding: 0; list-style: none }
li { margin: 0; padding-block: .5rem }
li + li { border-top: 1px solid var(--line) }

.party { display: flex; flex-wrap: wrap; align-items: center; gap: .4rem 1rem }
.about { display: grid; flex: 1 1 14rem; line-height: 1.3 }
small { color: var(--dim); font-size: .8rem }
.state { display: flex; flex-wrap: wrap; gap: 0 .75rem; font-size: .9rem }
.late { color: var(--late) }
.waiting { color: var(--lamp) }
.actions { --gap: .4rem; flex-basis: 100% }
