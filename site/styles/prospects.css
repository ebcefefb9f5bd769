/* The best that's still possible for each mishap. */
.standing { position: relative; padding: 0.4rem 0.5rem 0.5rem; border: 1px solid var(--edge); border-radius: 11px; background: #f1e3c6 }
.standing h3 { margin: 0 0 0.3rem; font-size: 1rem }

ul.prospects { display: grid; grid-template-columns: repeat(4, minmax(0, 1fr)); gap: 0.4rem; margin: 0; padding: 0; list-style: none }
.prospects li { display: grid; align-content: start; margin: 0; text-align: center }
.prospects .picture { border-radius: 7px }
.prospects .name { margin-top: 0.2rem; color: var(--faded-ink); font-size: 0.76rem; line-height: 1.2; text-transform: capitalize }
.prospects .best { font: 700 0.9rem/1.25 var(--font-heading) }
.prospects button { margin-top: 0.25rem; border: 1px solid var(--edge); background: var(--slip) }
.prospects button:hover { border-color: var(--red) }
.prospects .out-of-reach .picture { filter: grayscale(1) sepia(0.4); opacity: 0.55 }
.prospects .out-of-reach .best { color: var(--faded-ink); font-weight: 400 }
