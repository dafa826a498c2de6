.stack { text-align: start }
h2 { font-size: 1.4rem }
.groups { display: grid; grid-template-columns: 1fr 1fr; gap: .5rem; margin: 0 }
.groups div { padding: .6rem .8rem; border-radius: var(--radius); background: var(--raised) }
dt { margin: 0; color: var(--dim); font-size: .8rem; font-weight: 400 }
dd { margin: 0; font-weight: 600 }
fieldset { margin: 0; padding: 0; border: 0 }
.modes { display: grid; grid-template-columns: 1fr 1fr; gap: .5rem }
.modes :global(.choice) { gap: .5rem; min-height: 2.75rem; padding: .25rem .6rem; font-size: .9rem }
.modes :global([aria-pressed="true"]) { background: var(--lamp); color: var(--night) }
.modes :global([aria-pressed="true"] svg) { color: inherit }
footer { justify-content: flex-end }
