.phone {
  display: flex;
  align-items: center;
  gap: .6rem;
  margin-top: -.6rem;
  color: var(--lamp);
  font-size: 1.9rem;
  font-weight: 600;
  font-variant-numeric: tabular-nums;
  line-height: 1.1;
}
.phone :global(svg) { width: 1.4rem; height: 1.4rem }

.facts { margin: 0; display: flex; justify-content: space-between; gap: .75rem }
.facts dt { margin: 0; color: var(--dim); font-size: .8rem; font-weight: 400 }
.facts dd { margin: 0; font-weight: 600 }
.facts .soon dd { color: var(--late) }

blockquote {
  margin: 0;
  padding: .75rem 1rem;
  border: 0;
  border-radius: 4px 14px 14px;
  background: var(--raised);
  color: inherit;
  font-family: var(--font-heading);
  font-size: 1.1rem;
  line-height: 1.35;
}

.why { margin-block: -.6rem -.3rem; font-size: .9rem }
