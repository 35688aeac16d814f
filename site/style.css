@import "stet/look";

@palette { color: #1c6470; gray: warm }

/* The page is a toy theater: cream paper and colored ink, in front of a night sky. */
:root {
  --night: #201a38;
  --dusk: #322a52;
  --moonlight: #d5cdea;
  --paper: #fbf2dc;
  --rule: #d8c69e;
  --ink: #2b2138;
  --faded: #6f6257;
  --visitor: #1c6470;
  --official: #ab2f35;
  --gold: #f3c04e;

  --font-sans: "Iowan Old Style", "Palatino Linotype", Palatino, Georgia, "Liberation Serif", serif;
  --font-heading: var(--font-sans);
  --font-label: "Avenir Next", "Gill Sans", "Segoe UI", "Liberation Sans", sans-serif;
  --font-size: 1rem;
  --radius: 0.5rem;

  /* The room for a speaker's name, and how long an official takes to answer. */
  --margin: 5.6rem;
  --pause: 0.9s;
  --bounce: cubic-bezier(0.3, 1.6, 0.5, 1);
}

html, body { background: var(--night) }

.by-visitor { --voice: var(--visitor) }
.by-official { --voice: var(--official) }

.frame { min-height: 100dvh; background: var(--night); color: var(--paper) }
.frame :focus-visible { outline: 3px solid var(--gold); outline-offset: 2px }
.frame :is(.paper, .toast) :focus-visible { outline-color: var(--visitor) }

.masthead {
  display: flex;
  align-items: center;
  gap: 1rem;
  max-width: 80rem;
  margin: 0 auto;
  padding: 0.7rem 1.25rem;
}
.masthead nav { display: flex; gap: 1.2rem; white-space: nowrap }
.masthead a { color: var(--moonlight); text-decoration: none }
.masthead a:hover { text-decoration: underline }
.masthead .wordmark {
  margin-right: auto;
  font-size: 1.25rem;
  font-style: italic;
  font-weight: 700;
  color: var(--gold);
}

.paper {
  padding: 1.25rem 1.5rem;
  border-radius: 0.4rem;
  background: var(--paper);
  box-shadow: inset 0 0 3rem #c9a55c38, 0 0.4rem 1.5rem #0006;
  color: var(--ink);
}

.paper .ghost:enabled:hover { background: #2b213814 }
.toast { background: var(--paper); color: var(--ink) }

.eyebrow {
  margin: 0;
  font: 700 0.7rem var(--font-label);
  letter-spacing: 0.12em;
  text-transform: uppercase;
  color: var(--official);
}

/* Every picture is flat color inside an ink line. */
.drawing {
  display: block;
  fill: none;
  stroke: var(--ink);
  stroke-width: 3;
  stroke-linecap: round;
  stroke-linejoin: round;
}
.drawing text { stroke: none }
.gift { flex: none; width: var(--gift-size, 2.4rem) }
.after-pause { transition: opacity 0.2s var(--pause) }

.notice {
  display: grid;
  justify-items: center;
  gap: 1rem;
  max-width: 34rem;
  margin: 3rem auto;
  text-align: center;
}

@keyframes appear { from { opacity: 0 } }
@keyframes drop { from { opacity: 0; translate: 0 -1.1em } }

@media (max-width: 560px) {
  :root { --margin: 0.7rem }
  .masthead { gap: 0.7rem; padding-inline: 0.75rem }
  .masthead .wordmark { font-size: 1.05rem }
  .paper { padding: 1rem 0.8rem }
}

@media (prefers-reduced-motion: reduce) {
  *, ::before, ::after { animation: none !important; transition: none !important }
}
