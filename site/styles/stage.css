/* The large picture and its frames. Only these move, and thumbnails keep still. */
.stage { grid-area: stage; align-self: start; width: 100% }
.town { position: relative }
.town > .picture, .stage > .picture { border-radius: 12px; box-shadow: 0 0 0 3px var(--ink) }

.pin {
  display: grid;
  place-items: center;
  flex: none;
  width: 1.9rem;
  height: 1.9rem;
  border: 2px solid var(--slip);
  border-radius: 50%;
  background: var(--red);
  color: white;
  font: 700 0.95rem/1 var(--font-sans);
}

/* A click on the figure under a pin counts as a click on the pin, unless another pin is there. The
   button is placed by its margins, since a transform would lift that area over the other pins. It
   never rises above the picture, which may be at the very top of the window. */
.pin-button {
  --size: 1.9rem;
  --rise: calc(var(--size) * 0.9);
  position: absolute;
  top: max(var(--top), var(--rise));
  min-height: 0;
  margin: calc(-1 * var(--rise)) 0 0 calc(var(--size) / -2);
  padding: 0;
  border: 0;
  border-radius: 50%;
}
.pin-button::after { content: ""; position: absolute; inset: 0 -30% -110% }
.pin-button .pin { position: relative; z-index: 1; width: var(--size); height: var(--size); box-shadow: 0 2px 6px #0007 }
.pin-button:is(:hover, [aria-pressed="true"]) .pin { background: var(--gold); color: var(--ink); scale: 1.2 }

/* The frames keep to one row, and keep their room while a preview hides them. */
.frames { display: flex; gap: 0.6rem; padding-top: 0.7rem }
.frames.hidden { visibility: hidden }
.frame {
  position: relative;
  display: grid;
  grid-template: 1fr 1fr / minmax(0, 9.5rem) auto;
  justify-items: center;
  min-width: 0;
  border: 2px solid var(--ink);
  border-radius: 9px;
  background: var(--slip);
}
.frame .picture { grid-row: span 2; align-self: center; border-radius: 7px 0 0 7px }
.frame .when { align-self: end; padding: 0 0.6rem 0.2rem; font: italic 700 1rem/1 var(--font-heading) }

/* A click anywhere in a frame counts as a click on its pin. */
.frame .pin-button { position: static; align-self: start; margin: 0 }
.frame .pin-button::after { inset: 0 }

@media (width < 56rem) {
  .frame { grid-template-columns: minmax(0, 6.2rem) auto }
  .frame .when { padding-inline: 0.3rem; font-size: 0.8rem }
  .pin-button { --size: 1.5rem }
  .pin-button .pin { font-size: 0.8rem }
  .pin-button::after { inset: -10% }
}

@media (prefers-reduced-motion: no-preference) {
  .stage .camera { transition: transform 1s ease-in-out }
  .stage .actor { transition: transform 1.1s cubic-bezier(0.45, -0.15, 0.3, 1.15) }
  .stage .joint { transition: transform 1s cubic-bezier(0.4, 0, 0.2, 1.5) }
  .stage :is(.at-morning, .at-dusk, .at-night, .torrent) { transition: opacity 1.2s }
  .stage .water { transition: transform 1.4s ease-out }
  .stage .pin { animation: appear 0.4s 0.7s backwards }
  .stage .noise { animation: appear 0.3s 0.6s backwards }
  .stage .up .foam { animation: flow 1.6s linear infinite }
  .stage .swinging { animation: swing 0.5s ease-in-out infinite alternate }
  .stage .bobbing { animation: bob 1.1s ease-in-out infinite alternate }
  .stage .buzzing { animation: buzz 0.45s linear infinite }
  .stage .heaving { animation: heave 1.3s ease-in-out infinite alternate }
  .stage .bursting { animation: burst 1.5s ease-out infinite }
  .stage .pulsing { animation: pulse 0.7s ease-in-out infinite alternate }
  .stage .chewing { animation: chew 0.35s ease-in-out infinite alternate }
}

@keyframes appear { from { opacity: 0; scale: 0.4 } }
@keyframes flow { to { stroke-dashoffset: -200 } }
@keyframes swing { from { rotate: -24deg } to { rotate: 24deg } }
@keyframes bob { from { rotate: -3deg } to { rotate: 3deg; translate: 0 5px } }
@keyframes buzz { 33% { translate: 5px -5px } 66% { translate: -4px -3px } }
@keyframes heave { to { scale: 0.96 1.08 } }
@keyframes burst { from { scale: 0.2 } 70% { opacity: 1 } to { scale: 1.3; opacity: 0 } }
@keyframes pulse { to { opacity: 0.65; translate: 0 -4px } }
@keyframes chew { to { translate: 3px 1px } }
