.bar { display: grid; gap: .5rem }
.chips { display: flex; flex-wrap: wrap; align-items: center; gap: .35rem }
.waiting { display: flex; flex-wrap: wrap; justify-content: space-between; gap: 0 1rem; color: var(--dim) }
