.answer { display: grid; gap: .6rem; padding-top: 1rem; border-top: 1px solid var(--line) }
h2 { font-size: 1.25rem }

.outcome { display: grid; gap: .4rem; text-align: center }
.outcome:empty { margin-top: -.6rem }

.others { display: grid; grid-template-columns: repeat(3, minmax(0, 1fr)); gap: .3rem }
.choice { justify-content: center; min-height: 2.75rem; padding: .25rem; font-size: .9rem; text-align: center }
.link { justify-self: center }
