.meeting { max-width: 80rem; margin: 0 auto; padding: 0 1.25rem 1.25rem }

.manuscript header { margin-bottom: 1rem; padding-bottom: 0.7rem; border-bottom: 3px double var(--rule); text-align: center }
.manuscript h1 { margin: 0; font-size: 1.9rem; line-height: 1.15 }
.predicament { margin: 0.2rem 0 0; font-style: italic; color: var(--faded); text-wrap: balance }
