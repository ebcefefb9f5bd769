.album { width: 36rem; background: var(--paper); color: var(--ink) }
.album h2 { font-size: 1.5rem }
.album ul { display: grid; grid-template-columns: 1fr 1fr; gap: 1rem; padding: 0; list-style: none }
.album li { display: grid; grid-template-columns: 1fr auto; align-content: start; gap: 0.25rem; margin: 0 }
.album :is(.picture, .sentence) { grid-column: span 2; border-radius: 7px }
.album .untold .picture { filter: grayscale(1) sepia(0.4); opacity: 0.55 }
.album .score { color: var(--faded-ink) }
