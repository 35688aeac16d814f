footer {
  display: flex;
  flex-wrap: wrap;
  align-items: center;
  gap: 0.2rem;
  margin-top: auto;
  padding-top: 0.8rem;
}

.breath {
  display: flex;
  align-items: center;
  gap: 2px;
  margin: 0 auto 0 0;
  font-weight: 700;
  color: var(--visitor);
}
.breath span { margin-left: 0.3rem }
.puff { width: 1.3rem; fill: #9fdcd8; stroke: var(--visitor); stroke-width: 1.8; transition: 0.4s }
.puff.gone { fill: transparent; opacity: 0.35; stroke-dasharray: 3 }

.buttons { display: flex }
.buttons button { padding-inline: 0.45rem }

.hint { flex-basis: 100%; margin: 0; font-style: italic; text-align: center }
.hint:not(:empty) {
  margin-bottom: 0.4rem;
  padding: 0.35rem 0.6rem;
  border-radius: 0.4rem;
  background: #fadd8c;
}
