.brand { font-family: var(--font-heading); font-size: 1.15rem }
header { padding-inline: max(1.25rem, (100% - 85.5rem) / 2) }

.clock { --gap: .5rem; flex-wrap: nowrap; margin-inline-start: auto }
time { font-size: 1.15rem; font-weight: 600; font-variant-numeric: tabular-nums; white-space: nowrap }
