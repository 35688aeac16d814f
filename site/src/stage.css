.stage {
  grid-area: stage;
  width: 100%;
  border-radius: 0.6rem;
  background: var(--dusk);
  box-shadow: 0 0 0 2px #f3c04e70;
}

.actor {
  animation: breathe 2.6s ease-in-out infinite alternate;
  transition: transform 0.5s var(--pause) var(--bounce);
}
.actor.uneasy { transform: translate(4px, 2px) rotate(2deg) }
.actor.frantic {
  transform: translate(10px, 5px) rotate(5deg);
  animation: tremble 0.12s var(--pause) infinite alternate;
}
.actor.beaten { transform: translate(0, 18px) rotate(-5deg) }
.actor.gloating { animation: breathe 0.22s var(--pause) 14 alternate }

.bubble { animation: pop 0.35s var(--bounce) backwards }
.bubble.by-official { animation-delay: var(--pause) }
.bubble text { font: italic 700 25px var(--font-sans); text-anchor: middle; fill: var(--voice) }

.handed-over { animation: hand-over 0.8s calc(var(--pause) * 1.4) ease-out backwards }
.pocketed { animation: pocket 0.8s ease-out backwards }

@keyframes pocket { from { opacity: 0; translate: -290px 0; rotate: -360deg } }
@keyframes hand-over { from { opacity: 0; translate: 130px 0; rotate: 360deg } }
@keyframes breathe { to { translate: 0 3px } }
@keyframes tremble { to { translate: 1.5px 0 } }
@keyframes pop { from { opacity: 0; scale: 0.3 } }
