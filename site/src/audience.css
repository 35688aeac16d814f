/* With a plain 1fr, the last row alone would be as tall as the poem that spans them all. */
.meeting {
  display: grid;
  grid-template:
    "stage poem" auto
    "words poem" auto
    "lesson poem" auto
    "deals poem" minmax(0, 1fr)
    / minmax(0, 1fr) minmax(0, 1fr);
  gap: 0.8rem 1.25rem;
  max-width: 80rem;
  margin: 0 auto;
  padding: 0 1.25rem 1.25rem;
  overflow-anchor: none; /* Or the browser would scroll the page to follow a line of the poem. */
}

.lesson { grid-area: lesson; margin: 0 0.5rem; line-height: 1.4; color: var(--moonlight) }
.deals {
  grid-area: deals;
  display: flex;
  flex-wrap: wrap;
  align-content: start;
  gap: 0.5rem 1.5rem;
  margin: -0.4rem 0.5rem 0;
}
.deals > * { display: inline-flex; align-items: center; gap: 0.4rem; color: var(--gold) }

/* The paper starts at its full length, so that its buttons stay put as the poem grows. */
.manuscript {
  grid-area: poem;
  display: flex;
  flex-direction: column;
  align-self: start;
  min-height: min(100dvh - 4.5rem, 47rem);
}
.manuscript header {
  margin-bottom: 1rem;
  padding-bottom: 0.7rem;
  border-bottom: 3px double var(--rule);
  text-align: center;
}
.manuscript h1 { margin: 0; font-size: 1.9rem; line-height: 1.15 }
.predicament { margin: 0.2rem 0 0; font-style: italic; color: var(--faded); text-wrap: balance }
.sheet { display: flex; flex-direction: column; flex-grow: 1 }
#garbled {
  margin: 0.2rem 0 0.6rem;
  padding: 0.35rem 0.6rem;
  border-radius: 0.4rem;
  background: #ffd9d2;
  line-height: 1.3;
  text-align: center;
  scroll-margin-block: 1rem;
}

@media (max-width: 1000px) {
  .meeting { display: flex; flex-direction: column; max-width: 42rem; padding-inline: 0.5rem }

  /* Only the latest lines show until the end, so that the words below don't move under a finger. */
  .ongoing {
    display: flex;
    flex-direction: column-reverse; /* This keeps it scrolled to the end. */
    flex-grow: 1;
    height: 6.6rem;
    overflow-y: auto;
    padding-top: 0.5rem;
    mask: linear-gradient(transparent, #000 0.5rem);
  }
  .bargain .ongoing { height: 8.4rem } /* A bought word brings two couplets at once. */
  .bargain .ongoing > :global(.verses) { margin-bottom: auto }
  #poem:focus-visible { mask: none; outline-offset: 0 } /* The mask would hide the ring. */
  .manuscript { align-self: stretch; min-height: 0; padding-block: 0.6rem }
  .manuscript header { margin-bottom: 0.2rem; padding-bottom: 0.4rem }
  .manuscript h1 { font-size: 1.3rem }
  .predicament { margin: 0; font-size: 0.92rem; line-height: 1.25 }
}

@media (max-width: 560px) {
  .bargain .ongoing { height: 12.6rem }
}
