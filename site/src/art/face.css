.smug { --brow: 12deg; --raise: 1px; --lid: 1; --pupil: 1; --flush: 0.15; --sweat: 0 }
.uneasy { --brow: -8deg; --raise: -1px; --lid: 0; --pupil: 1; --flush: 0.35; --sweat: 0 }
.frantic { --brow: -20deg; --raise: -4px; --lid: 0; --pupil: 0.55; --flush: 0.7; --sweat: 1 }
.beaten { --brow: -26deg; --raise: -1px; --lid: 1; --pupil: 1.1; --flush: 0.7; --sweat: 0 }
.gloating { --brow: 6deg; --raise: -3px; --lid: 1; --pupil: 1; --flush: 0.35; --sweat: 0 }

.brow, .lid, .pupil, .flush, .sweat, .mouth {
  transition: 0.2s var(--pause);
  transform-box: fill-box;
  transform-origin: center;
}

.brow { rotate: var(--brow); translate: 0 var(--raise) }
.brow.far { rotate: calc(-1 * var(--brow)) }
.lid { opacity: var(--lid) }
.pupil { scale: var(--pupil) }
.flush { opacity: var(--flush) }
.sweat { opacity: var(--sweat) }
.mouth:not(.worn) { opacity: 0 }

.uneasy .pupil { animation: glance 3.5s infinite }
.frantic .pupil { animation: glance 1.2s infinite }
.frantic .sweat path { animation: drip 0.9s ease-in infinite }
.frantic .sweat path:nth-child(2) { animation-delay: -0.3s }
.frantic .sweat path:nth-child(3) { animation-delay: -0.6s }

@keyframes glance { 0%, 55%, 95% { translate: 0 } 62%, 88% { translate: 7px } }
@keyframes drip { to { translate: 0 22px; opacity: 0 } }
