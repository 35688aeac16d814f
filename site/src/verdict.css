.verdict {
  display: flex;
  flex-wrap: wrap;
  align-items: center;
  gap: 0.5rem 0.8rem;
  padding: 0.6rem 0.9rem;
  border: 2px solid var(--ink);
  border-radius: 0.6rem;
  background: #ebdfc3;
  animation: stamp 0.4s calc(var(--pause) * 3.4) var(--bounce) backwards;
  scroll-margin-bottom: 2rem; /* It's scrolled to while it waits, and is smaller than it will be. */
}
.verdict.won { background: #fadd8c }
#verdict:focus-visible { outline: none }

.announcement { flex: 1 1 16rem }
h2 { margin: 0; font-size: 1.4rem; line-height: 1.2 }
p { margin: 0; line-height: 1.3 }

/* It's clipped away while it waits for the poem to finish, so that it takes no clicks. Animating
   pointer-events would do too, but would move the page tests out of the simulated browser. */
@keyframes stamp { from { opacity: 0; scale: 0.8; rotate: -3deg; clip-path: inset(50%) } }
.verdict:has(:global(:focus)) { opacity: 1 !important; clip-path: none !important }
