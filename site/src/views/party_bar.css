.bar { display: grid; gap: .5rem }
.caller { display: flex; align-items: center; gap: .5rem; color: var(--good); font-weight: 600 }
.chips { display: flex; flex-wrap: wrap; align-items: center; gap: .35rem }
.waiting { display: flex; flex-wrap: wrap; justify-content: space-between; gap: 0 1rem; color: var(--dim) }

.chip { height: auto; min-height: 2rem; padding: 0 .7rem; gap: .35rem; border-radius: 1rem; background: var(--raised); font-size: .85rem }
.chip:hover:enabled { background: var(--line) }
.chip:disabled { opacity: 1; background: var(--panel); color: var(--dim) }
