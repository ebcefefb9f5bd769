/* The question that's asked before a cause is taken out. */
.take-out { width: 30rem; background: var(--paper); color: var(--ink) }
.take-out h2 { font-size: 1.5rem }
.take-out h3 { margin: 0 0 0.4rem; font-size: 1.05rem }
.take-out .passage { display: grid; grid-template-columns: 7rem 1fr; align-items: start; gap: 0.7rem }
.take-out .picture { border-radius: 7px }
.take-out footer > .primary { border-color: var(--red); background: var(--red); color: white }

.also-gone { display: flex; flex-wrap: wrap; gap: 0.3rem; margin: 0 0 0.9rem; padding: 0; list-style: none }
.also-gone li { margin: 0; padding: 0.15rem 0.5rem; border-radius: 5px; background: #f9e2d8; color: #8f2c1c }
