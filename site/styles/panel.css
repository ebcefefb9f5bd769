/* The panel beside the stage: loose ends, and the causes on offer. */
.panel { grid-area: panel; display: flex; flex-direction: column; gap: 0.6rem; min-width: 0 }
.panel > * { flex: none }
.panel h2 { margin: 0; font-size: 1.55rem; line-height: 1.15; outline: none }
.panel h3 { margin: 0.4rem 0 0; font-size: 1.1rem }
.panel :is(ul, ol) { display: grid; gap: 0.55rem; margin: 0; padding: 0; list-style: none }
.panel li { margin: 0 }
.panel .picture { border-radius: 7px }

/* Beside the stage, a long panel scrolls by itself, so that the picture stays in view. */
@media (width >= 56rem) {
  .panel { max-height: calc(100dvh - 5.3rem); margin: -4px; padding: 4px; overflow-y: auto }
}

.lead { margin: 0; font: 1.12rem/1.4 var(--font-heading) }
.back { align-self: start }

.loose-end, .cause {
  width: 100%;
  padding: 0.5rem;
  border: 1px solid var(--edge);
  border-radius: 11px;
  background: var(--slip);
  box-shadow: 0 2px 0 var(--edge);
  text-align: start;
  white-space: normal;
}
button:is(.loose-end, .cause):hover { border-color: var(--red); box-shadow: 0 2px 0 var(--red) }

.loose-end { display: grid; grid-template-columns: 7rem 1fr auto; align-items: center; gap: 0.8rem }
.loose-end small { display: block; color: var(--faded-ink) }
.loose-end.mishap { background: #fdf0c8; border-style: dashed; box-shadow: none }
.sentence, .cause strong { font: 700 1.12rem/1.2 var(--font-heading) }

.cause { display: grid; grid-template: auto 1fr auto / 8.5rem 1fr; align-items: start; gap: 0.1rem 0.7rem }
.cause .picture { grid-row: span 2 }
.story { font: 0.97rem/1.25 var(--font-heading) }

.effects { grid-column: span 2; display: flex; flex-wrap: wrap; gap: 0.25rem; margin-top: 0.35rem }
.effect { padding: 0.1rem 0.45rem; border-radius: 5px; font-size: 0.76rem; font-weight: 400 }
.effect.raised { background: #f9e2d8; color: #8f2c1c }
.effect.clever { background: var(--green); color: white }
.effect.mishap { background: var(--gold) }
.effect.hint { background: var(--ink); color: var(--gold); font-weight: 700 }
.cause.hinted { border-color: var(--ink); background: #fdf0c8; box-shadow: 0 0 0 2px var(--ink) }

.ruled-out { color: var(--faded-ink); font-size: 0.85rem }
.ruled-out s { display: block; font: 700 1rem var(--font-heading) }
