.hero {
  position: relative;
  isolation: isolate;
  display: flex;
  flex-wrap: wrap;
  align-items: center;
  justify-content: center;
  gap: 2rem 3.5rem;
  padding: 1rem 1.25rem 7.5rem;
}
.horizon {
  position: absolute;
  z-index: -1;
  left: 0;
  bottom: 0;
  width: 100%;
  height: 520px;
  pointer-events: none;
}

.pitch { flex: 0 1 28rem }
h1 {
  margin: 0;
  font-size: clamp(3rem, 7vw, 5rem);
  font-style: italic;
  line-height: 0.98;
  color: var(--paper);
}
h1 span { display: block; color: var(--gold) }
.welcome { margin: 1.2rem 0 1.4rem; font-size: 1.25rem; line-height: 1.45; color: var(--moonlight) }
.begin {
  height: 3.1rem;
  padding-inline: 1.5rem;
  background: var(--gold);
  font-size: 1.25rem;
  font-weight: 700;
  color: var(--ink);
}
.begin:hover { background: #fadd8c }

.sample { flex: 0 1 37rem; margin: 0; rotate: 1.2deg }
.sample figcaption {
  position: relative;
  margin: -0.3rem 0.8rem 0;
  padding: 0.7rem 0.7rem 0.1rem;
  rotate: -2deg;
}

.streets {
  padding: 1.5rem max(1.25rem, 50% - 36rem) 4rem;
  background: linear-gradient(var(--dusk), var(--night));
}

.bylaws, .officials { display: grid; gap: 1.25rem; margin: 0; padding: 0; list-style: none }
.bylaws {
  grid-template-columns: repeat(auto-fit, minmax(14rem, 1fr));
  margin-bottom: 2rem;
  text-align: center;
  text-wrap: balance;
  color: var(--moonlight);
}
.bylaws h2 { margin: 0 0 0.2rem; font-size: 1.25rem; font-style: italic; color: var(--gold) }
.officials { grid-template-columns: repeat(auto-fit, minmax(min(21rem, 100%), 1fr)) }
li { margin: 0 }
.officials li { display: grid; grid-template-rows: 1fr auto }

.door {
  --pause: 0s;
  position: relative;
  display: flex;
  overflow: hidden;
  height: 100%;
  padding: 0;
  text-decoration: none;
  transition: translate 0.15s, rotate 0.15s;
}
.door:hover { translate: 0 -4px; rotate: -0.6deg }
.likeness { flex: none; width: 42%; height: auto }
.plate { align-self: center; padding: 0.7rem 0.5rem 0.7rem 1rem }
.plate h2 { margin: 0; font-size: 1.4rem }
.place { margin: 0 0 0.5rem; font-style: italic; line-height: 1.2; color: var(--faded) }
.shelf { display: flex; gap: 0.3rem }

.side-door {
  --gift-size: 1.9rem;
  display: flex;
  align-items: center;
  gap: 0.5rem;
  margin-top: 0.5rem;
  line-height: 1.2;
  text-decoration: none;
  color: var(--moonlight);
}
.side-door u { display: block; color: var(--gold) }
.price { flex: none }
.unpaid { opacity: 0.6; filter: grayscale(1) }

.trophy { display: block }
.trophy:not(.held) { opacity: 0.3; filter: grayscale(1) }

.seal {
  position: absolute;
  bottom: 1rem;
  left: 21%;
  padding: 0.2rem 0.6rem;
  border: 3px double var(--official);
  background: var(--paper);
  font: 700 0.85rem var(--font-label);
  letter-spacing: 0.1em;
  text-transform: uppercase;
  color: var(--official);
  translate: -50% 0;
  rotate: -8deg;
}
.bribed {
  top: 0.6rem;
  bottom: auto;
  border-color: var(--ink);
  background: var(--gold);
  color: var(--ink);
  rotate: 6deg;
}
