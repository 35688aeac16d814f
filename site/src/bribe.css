.bribe {
  --gift-size: 2.4rem;
  display: flex;
  align-items: center;
  gap: 0.6rem;
  margin-top: 0.5rem;
  padding: 0.3rem 0.6rem;
  border: 1.5px dashed var(--faded);
  border-radius: 0.6rem;
}
.used :global(.gift) { opacity: 0.4; filter: grayscale(1) }

/* Two lines are no taller than the gift, so the words below don't move when the bribe is used. */
p { margin: 0; line-height: 1.15rem }
a { display: inline-block } /* Split over two lines, its focus ring would be hard to follow. */
