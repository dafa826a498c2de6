.tries { display: grid; gap: .5rem; margin: 0; padding: .75rem 1rem; border-radius: var(--radius); background: var(--raised); list-style: none }
li { display: flex; align-items: center; justify-content: space-between; gap: .75rem; margin: 0 }
li > :global(button) { flex: none; border: 1px solid var(--lamp) }
