/* The chain of causes, under the stage. */
.board { grid-area: board; align-self: start; width: 100%; border: 1px solid var(--edge); border-radius: 12px; background: #f1e3c6 }
.board h2 { display: flow-root; margin: 0.6rem 0.9rem 0; font-size: 1.1rem }
.board h2 small { float: right; color: var(--red); font-size: 1em }
.board > p { margin: 0.2rem 0.9rem 0; color: var(--faded-ink); font: italic 1rem var(--font-heading) }
.board > p:last-child { margin-bottom: 0.8rem }

.cork-frame { position: relative; isolation: isolate }
.cork-frame .more, .cork-frame .more:hover { position: absolute; top: calc(50% - 1.25rem); z-index: 1; width: 2.5rem; height: 2.5rem; border: 2px solid var(--slip); border-radius: 50%; background: var(--ink); color: var(--slip); box-shadow: 0 1px 5px #0007 }
.cork-frame .more:hover { background: var(--red) }
.cork-frame .left { left: -0.4rem }
.cork-frame .right { right: -0.4rem }

.cork { padding: 0.5rem 0.3rem; overflow: auto hidden }
.chain { position: relative; min-width: calc(var(--columns) * 5.8rem); max-width: calc(var(--columns) * 9rem); margin: 0 auto }
.strings { position: absolute; width: 100%; height: 100%; fill: none; stroke: var(--red); stroke-width: 2 }
.strings path { vector-effect: non-scaling-stroke }

.knot { position: absolute; width: min(76% / var(--columns), 5.2rem); translate: -50% -22px }
.knot button { position: relative; display: block; width: 100%; padding: 0; white-space: normal }
.knot .picture { border-radius: 5px; box-shadow: 0 0 0 2px var(--slip), 0 2px 4px 1px #0005 }
.knot .origin .picture { box-shadow: 0 0 0 3px var(--gold) }
.knot .unexplained .picture { box-shadow: 0 0 0 2px var(--red) }
.knot button:not(.unexplained):hover .picture { box-shadow: 0 0 0 3px var(--ink) }
.knot .label { display: block; margin: 4px -2px 0; font: 12px/1.05 var(--font-heading); text-align: center }
.knot .pin { position: absolute; top: -8px; left: -8px; width: 1.3rem; height: 1.3rem; font-size: 0.75rem }
.knot button:hover .pin { background: var(--gold); color: var(--ink) }
