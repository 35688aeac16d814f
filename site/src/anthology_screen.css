.anthology { --pause: 0s; max-width: 80rem; margin: 0 auto; padding: 1rem min(1.25rem, 2vw) 4rem }

h1 {
  margin: 0;
  font-size: clamp(2rem, 6vw, 3rem);
  font-style: italic;
  text-align: center;
  color: var(--gold);
}
.tally {
  max-width: 34rem;
  margin: 0.5rem auto 0;
  font-size: 1.1rem;
  text-align: center;
  text-wrap: balance;
  color: var(--moonlight);
}

.cabinet {
  --gift-size: 100%;
  display: grid;
  grid-template-columns: repeat(8, 1fr);
  gap: min(0.7rem, 1.5vw);
  max-width: 44rem;
  margin: 1.5rem auto 2rem;
}

.pages { display: flex; flex-wrap: wrap; align-items: start; justify-content: center; gap: 1.25rem }
article { flex: 0 1 37.5rem }
header {
  --gift-size: 3.2rem;
  display: flex;
  align-items: center;
  gap: 0.8rem;
  margin-bottom: 1rem;
  padding-bottom: 0.7rem;
  border-bottom: 3px double var(--rule);
}
h2 { flex: 1; margin: 0; font-size: 1.25rem; font-style: italic; line-height: 1.2 }
