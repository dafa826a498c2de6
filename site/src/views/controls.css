.step { display: grid; gap: 1.1rem; padding: 1.5rem; animation: arrive .25s ease-out }
hgroup { display: grid; gap: .35rem }
hgroup .eyebrow { color: var(--lamp) }
h1 { font-size: 1.8rem; line-height: 1.15; scroll-margin-top: 12rem }

@keyframes arrive { from { opacity: 0; translate: 0 6px } }
@media (prefers-reduced-motion: reduce) { .step { animation: none } }
@media (max-width: 40rem) { .step { padding: 1.1rem } }

.stepper { display: flex; align-items: center; gap: .75rem; font-size: 1.05rem }
.stepper > :global(svg) { width: 1.35rem; height: 1.35rem; color: var(--lamp) }
.stepper span { flex: 1 }
.stepper button { width: 2.75rem; height: 2.75rem; padding: 0; border-radius: 50% }
.stepper output { min-width: 2ch; font-size: 1.35rem; font-weight: 600; text-align: center }
