.stack { text-align: start }
h2 { font-size: 1.4rem }
.groups { display: grid; grid-template-columns: 1fr 1fr; gap: .5rem; margin: 0 }
.groups div { padding: .6rem .8rem; border-radius: var(--radius); background: var(--raised) }
dt { margin: 0; color: var(--dim); font-size: .8rem; font-weight: 400 }
dd { margin: 0; font-weight: 600 }
footer { justify-content: flex-end }
