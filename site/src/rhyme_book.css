.rhyme-book { grid-area: words; display: grid; gap: 0.4rem }

.yours { --tint: #9fdcd8; --fill: var(--tint) }
.theirs { --tint: #ffb0a3; --fill: transparent }
.shared { --tint: var(--paper); --fill: linear-gradient(115deg, #9fdcd8 50%, #ffb0a3 50%) }
.resort { --tint: var(--gold) }

.holders, .family {
  display: grid;
  grid-template-columns: 1fr 1.15fr 1fr 8.2rem;
  padding-inline: 0.2rem;
}
.holders {
  align-items: end;
  padding-bottom: 0.45rem;
  font: 700 0.66rem var(--font-label);
  letter-spacing: 0.06em;
  text-align: center;
  text-transform: uppercase;
}
.holders span { color: var(--tint) }

.family {
  position: relative;
  min-height: 3.6rem;
  padding-block: 0.45rem;
  border-radius: 0.6rem;
  background: var(--dusk);
}
.family:has(.prize) { box-shadow: inset 0 0 0 1px #f3c04e70 }
.family.barred {
  background: repeating-linear-gradient(135deg, var(--dusk) 0 8px, #282145 8px 16px);
}

.hand {
  display: flex;
  flex-wrap: wrap;
  place-content: center;
  gap: 0.35rem 0.3rem;
  min-width: 0;
  padding-inline: 0.25rem;
  border-right: 1px dashed #ffffff24;
}

.tile {
  position: relative;
  display: inline-flex;
  flex-direction: column;
  align-items: center;
  justify-content: center;
  gap: 0;
  width: auto;
  min-width: 2.7rem;
  min-height: 2.1rem;
  padding: 0.1rem 0.5rem;
  border-radius: 0.35rem;
  background: var(--fill);
  box-shadow: 0 2px 0 #0007;
  font-size: 1.02rem;
  line-height: 1;
  color: var(--ink);
  transition: opacity 0.3s var(--wait, 0s), rotate 0.3s var(--wait, 0s), translate 0.1s;
}
.theirs .tile { box-shadow: inset 0 0 0 1.5px var(--tint); color: var(--tint) }
@media (hover: hover) {
  .tile:enabled:hover { translate: 0 -2px } /* After a tap, the hover would stay behind. */
}
.tile:disabled { opacity: 0.7 }
.tile[data-spent-by] { opacity: 0.36; rotate: -6deg }
.tile[data-spent-by="official"] { --wait: var(--pause); rotate: 6deg }
.tile b, .tile del { font-weight: 700; color: inherit; background: none }
.tile del { text-decoration: line-through 2px; animation: strike 0.2s var(--wait, 0s) backwards }
.tile small {
  font: 700 0.58rem/1.1 var(--font-label);
  text-transform: uppercase;
  white-space: nowrap;
  color: inherit;
}
.theirs:has(button) { row-gap: 0.65rem; padding-top: 0.25rem } /* This is room for the tags. */
.price-tag {
  position: absolute;
  top: -0.5rem;
  left: -0.15rem;
  padding: 0 0.2rem;
  border-radius: 0.15rem;
  background: #9fdcd8;
  font: 700 0.56rem/1.15 var(--font-label);
  text-transform: uppercase;
  color: var(--ink);
  rotate: -6deg;
}

.last-resort {
  display: flex;
  align-items: center;
  gap: 0.4rem;
  padding-left: 0.45rem;
  color: var(--moonlight);
}
.last-resort strong {
  display: block;
  font-size: 1.05rem;
  line-height: 1.15;
  letter-spacing: 0.04em;
}
.last-resort small { display: block; font: 0.72rem/1.2 var(--font-label); color: inherit }

/* It fits in the gap above its row and the padding on either side, which the headings have too. */
.last-resort .resting {
  position: absolute;
  top: -0.55rem;
  right: 0.3rem;
  padding: 0 0.4rem;
  border-radius: 0.2rem;
  background: #ffb0a3;
  font-weight: 700;
  color: var(--ink);
  rotate: -2deg;
}
.prize { color: var(--gold) }

.exposed :global(.gift) { animation: wobble 0.5s var(--pause) ease-in-out infinite alternate }

@keyframes wobble { from { rotate: -10deg } to { rotate: 10deg; scale: 1.12 } }
@keyframes strike { from { text-decoration-color: transparent } }

@media (max-width: 560px) {
  .holders, .family { grid-template-columns: 1fr 1.35fr 1fr 4.2rem }
  .rhyme-book:has(.theirs button) > * { grid-template-columns: 1fr 1fr 1.6fr 4.2rem }
  .holders { font-size: 0.58rem }
  .tile { padding-inline: 0.35rem; font-size: 0.95rem }
  .last-resort {
    flex-direction: column;
    justify-content: center;
    gap: 0;
    padding: 0;
    text-align: center;
  }
  .last-resort strong { font-size: 0.9rem }
}
