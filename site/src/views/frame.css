.brand { font-family: var(--font-heading); font-size: 1.15rem; line-height: 1.05 }
header { padding-inline: max(1.25rem, (100% - 85.5rem) / 2) }

.clock { --gap: .5rem; flex-wrap: nowrap; margin-inline-start: auto }
time { font-size: 1.15rem; font-weight: 600; font-variant-numeric: tabular-nums; white-space: nowrap }

@media (max-width: 40rem) {
  header { padding-inline: .75rem }
  .brand, time { font-size: 1rem }
}
