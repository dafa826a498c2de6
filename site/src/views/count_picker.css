.counts { display: grid; grid-template-columns: repeat(6, minmax(0, 1fr)) minmax(0, 1.2fr); gap: .3rem }
.counts span { grid-column: 1 / -1; font-size: .8rem }
.counts input { width: 100%; min-width: 0; height: auto; padding: 0; font-size: 1rem; text-align: center }
.counts [aria-invalid="true"] { border-color: var(--late) }
.counts p { grid-column: 1 / -1; color: var(--late); text-align: end }
.counts [aria-pressed="true"] { background: var(--lamp); color: var(--night); font-weight: 700 }
.choice { justify-content: center; min-height: 2.75rem; padding: .25rem; text-align: center }
