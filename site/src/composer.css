.composer { display: grid; gap: 0.4rem; max-width: none }
.drafts { display: grid; gap: 0.4rem; min-height: 1.6rem }
.draft {
  display: grid;
  grid-template-columns: var(--margin) 1fr;
  align-items: baseline;
  font-style: italic;
}
.draft button {
  grid-column: 2;
  justify-self: start;
  border: 1.5px solid var(--visitor);
  background: #cfeae2;
  font-style: normal;
}

.meter, .entry, .complaint { margin: 0 0 0 var(--margin) }
.meter { font-size: 1.1rem; font-style: italic; line-height: 1.45; color: var(--faded) }

.entry { display: flex; gap: 0.5rem }
.entry input {
  flex: 1;
  min-width: 0;
  height: 2.75rem;
  border: 2px solid var(--visitor);
  background: #fffdf6;
  font: 700 1.2rem var(--font-sans);
  color: var(--visitor);
}
.composer .entry input:focus-visible { outline-width: 2px; outline-offset: 0 }
.entry input::placeholder { font-weight: 400; font-style: italic; color: var(--faded) }
.entry button { height: 2.75rem }

.complaint { color: var(--official); overflow-wrap: anywhere }
