.verses { list-style: none; margin: 0; padding: 0 }

/* The rules answer at once. It's only these delays that make the official seem to think. */
.verses li {
  --wait: 0s;
  display: grid;
  grid-template-columns: var(--margin) 1fr;
  align-items: baseline;
  margin: 0;
  scroll-margin-top: 2px; /* Scrolling is rounded to whole pixels. */
  animation: appear 0.3s var(--wait) backwards;
}
.verses li:nth-child(even) { --wait: var(--pause); margin-bottom: 0.6rem }
.verses li.hasty { --wait: 0s }

/* A finished poem's last couplet waits for the one before it. */
.finished li:nth-last-child(2) { --wait: calc(var(--pause) * 2) }
.finished li:last-child { --wait: calc(var(--pause) * 2.8) }

.speaker {
  padding-right: 0.7rem;
  font: 700 0.62rem var(--font-label);
  letter-spacing: 0.05em;
  text-align: right;
  text-transform: uppercase;
  color: var(--voice);
}

.verse { font-size: 1.1rem; line-height: 1.45; text-wrap: balance }
.ending { white-space: nowrap }
.ending b {
  display: inline-block;
  color: var(--voice);
  animation: drop 0.4s calc(var(--wait, 0s) + 0.1s) var(--bounce) backwards;
}

@media (max-width: 560px) {
  .speaker {
    overflow: hidden;
    align-self: stretch;
    width: 3px;
    padding: 0;
    background: var(--voice);
  }
  .verse { font-size: 1rem; line-height: 1.35 }
}
