.vouchers { display: flex; align-items: center; gap: .6rem; color: var(--lamp); font-size: 1.15rem; font-weight: 600 }

.paper {
  display: grid;
  gap: .8rem;
  padding: 1.1rem;
  border-radius: 6px;
  background: #fbf5e6;
  color: #241d10;
}
header { display: grid; gap: .15rem }
h2 { font-size: 1.45rem; line-height: 1.15 }
h3 { font-size: 1.05rem }
.address, dt { color: #5d5038 }
.promise, .call-us { font-weight: 600 }

.times { display: flex; justify-content: space-between; gap: .5rem; margin: 0; padding-block: .5rem; border-block: 1px solid #d9ccab }
dt { margin: 0; font-size: .8rem; font-weight: 400 }
dd { margin: 0; font-size: 1.1rem; font-weight: 700 }

ol { display: grid; gap: .25rem; margin: 0; padding-inline-start: 1.3rem }
li { margin: 0 }
li::marker { color: #8a5a00; font-weight: 700 }
.check { color: #53319c; font-weight: 600 }

.fallback { display: grid; gap: .3rem; padding-top: .8rem; border-top: 2px dashed #d9ccab; font-size: .85rem }
.last-resort { font-weight: 600 }
.tools button { flex: 1 }

@media print {
  .paper { background: none; font-size: 13pt }
  .fallback { font-size: 11pt }
}
