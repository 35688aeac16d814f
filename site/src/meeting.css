.meeting {
  display: grid;
  grid-template: "stage poem" auto "wings poem" 1fr / minmax(0, 1fr) minmax(0, 1fr);
  gap: 0.8rem 1.25rem;
  max-width: 80rem;
  margin: 0 auto;
  padding: 0 1.25rem 1.25rem;
}

.wings { grid-area: wings }
.lesson { margin: 0.8rem 0.5rem 0; line-height: 1.4; color: var(--moonlight) }
.deals { display: flex; gap: 1.5rem; margin: 0.5rem 0.5rem 0 }
.deals > * { display: inline-flex; align-items: center; gap: 0.4rem; color: var(--gold) }

.manuscript { grid-area: poem; display: flex; flex-direction: column }
.manuscript header { margin-bottom: 1rem; padding-bottom: 0.7rem; border-bottom: 3px double var(--rule); text-align: center }
.manuscript h1 { margin: 0; font-size: 1.9rem; line-height: 1.15 }
.predicament { margin: 0.2rem 0 0; font-style: italic; color: var(--faded); text-wrap: balance }

@media (max-width: 1000px) {
  .meeting { display: flex; flex-direction: column; max-width: 42rem; padding-inline: 0.5rem }
}
