.order { display: grid; gap: .5rem; padding: 1rem 1.25rem; container-type: inline-size }
header { display: flex; flex-wrap: wrap; align-items: baseline; justify-content: space-between; gap: 0 1rem }
h2 { font-size: 1.25rem }
h3 { margin-top: .5rem; font-family: inherit; font-size: .75rem; letter-spacing: .08em; text-transform: uppercase }
ol, ul { margin: 0; padding: 0; list-style: none }
li { margin: 0 }

.about { display: grid; line-height: 1.3 }
small { color: var(--dim); font-size: .8rem }
.check { color: var(--check) }

.in-play li {
  display: grid;
  grid-template-columns: minmax(0, 1fr) minmax(0, 1.2fr) 4.2rem;
  align-items: center;
  gap: .3rem .75rem;
  margin-inline: -.6rem;
  padding: .4rem .6rem;
  border-radius: var(--radius);
}
.ranked li { grid-template-columns: 1.5rem minmax(0, 1.1fr) minmax(0, 1fr) 4.2rem 3.2rem }
.ranked li::before {
  content: counter(list-item);
  display: grid;
  place-items: center;
  height: 1.5rem;
  border: 1px solid var(--dim);
  border-radius: 50%;
  font-size: .8rem;
  font-weight: 700;
}
.ranked li { counter-increment: list-item }
.in-play .current { background: var(--raised) }
.ranked .current::before { border-color: var(--lamp); background: var(--lamp); color: var(--night) }

.bar { position: relative; height: .6rem; border-radius: 1rem; background: #ffffff0a }
.bar i { position: absolute; inset: 0 auto 0 0; transition: width .4s }
.open { border-radius: 1rem 0 0 1rem; background: #46608f }
.bar .open:not(.ends) { background: linear-gradient(to right, #46608f 85%, transparent) }
.bar .ends::after { content: ""; position: absolute; inset: -.25rem 0 -.25rem auto; width: 3px; border-radius: 2px; background: #dfe7f5 }
.trip { border-radius: 1rem; background: var(--lamp) }
.closes { position: relative; font-size: .85rem; font-variant-numeric: tabular-nums; text-align: end; white-space: nowrap }
.soon { color: var(--late); font-weight: 600 }

.legend { display: flex; align-items: center; gap: .4rem; font-size: .8rem }
.legend i { width: 1.1rem; height: .5rem; border-radius: 1rem }
.legend i:not(:first-child) { margin-inline-start: .5rem }

.set-aside { display: grid; grid-template-columns: repeat(auto-fill, minmax(14rem, 1fr)); gap: .5rem 1.5rem }
.set-aside li { display: flex; align-items: center; justify-content: space-between; gap: .5rem }

/* On a phone the bar goes under the name. */
@container (max-width: 32rem) {
  .in-play li { grid-template-columns: minmax(0, 1fr) 4.2rem }
  .in-play .about { grid-column: 1 / -1 }
  .in-play.ranked li { grid-template-columns: 1.5rem minmax(0, 1fr) 4.2rem }
  .ranked .about, .ranked .bar { grid-column: 2 }
  .ranked .bar, .ranked .closes { grid-row: 2 }
  .ranked .closes { grid-column: 3 }
  .ranked button { grid-area: 1 / 3 }
}
