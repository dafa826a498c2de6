.brand { font-family: var(--font-heading); font-size: 1.15rem }
.brand :global(svg) { color: var(--lamp) }

.clock { --gap: .5rem; flex-wrap: nowrap; margin-inline-start: auto }
time { font-size: 1.15rem; font-weight: 600; font-variant-numeric: tabular-nums; white-space: nowrap }
