fieldset { margin: 0; padding: 0; border: 0 }
.modes { display: grid; grid-template-columns: 1fr 1fr; gap: .5rem }
.modes :global(.choice) { gap: .5rem; min-height: 2.75rem; padding: .25rem .6rem; font-size: .9rem }
.modes :global([aria-pressed="true"]) { background: var(--lamp); color: var(--night) }
.modes :global([aria-pressed="true"] svg) { color: inherit }
