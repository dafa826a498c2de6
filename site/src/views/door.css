.door {
  display: grid;
  grid-template-columns: minmax(0, 29rem) minmax(0, 1fr);
  align-items: start;
  gap: 1.25rem;
  width: 100%;
  max-width: 88rem;
  margin-inline: auto;
  padding: 1.25rem;
}
.steps, .overview { display: grid; grid-template-columns: minmax(0, 1fr); gap: .75rem }

@media (max-width: 60rem) {
  .door { grid-template-columns: minmax(0, 1fr); max-width: 44rem; padding: .75rem }
}

.tools { --gap: .25rem }
