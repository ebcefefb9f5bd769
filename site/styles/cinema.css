/* A finished tale, playing forward. */
.cinema { border-radius: 12px; background: var(--ink); box-shadow: 0 0 0 3px var(--ink) }
/* In a low window, the picture shrinks to leave room for the subtitles. */
.cinema > .picture { max-width: max(16rem, (100dvh - 10rem) * 16 / 9); margin-inline: auto; border-radius: 12px 12px 0 0 }

.subtitles { display: flex; align-items: center; gap: 0.4rem 1rem; padding: 0.6rem 1rem; color: var(--slip) }
.subtitles p { flex: 1; min-height: 4.7rem; margin: 0 }
.subtitles strong { display: block; font: 700 1.1rem/1.4 var(--font-heading) }
.subtitles time { margin-right: 0.4rem; color: var(--gold) }
.subtitles .story { display: block; font-size: 1.22rem }
.controls { display: flex; gap: 0.35rem }
.controls .primary { width: 5rem }

.moves { --gap: 0.3rem 0.55rem; padding-top: 0.6rem; border-top: 1px solid var(--edge) }
.moves:focus-visible { border-radius: 7px; outline: 2px solid var(--red); outline-offset: 2px }
.moves > button { flex: 1 }
.moves > small { width: 100%; color: var(--faded-ink) }

.panel .scenes { grid-template-columns: repeat(3, minmax(0, 1fr)) }
.scene { display: block; width: 100%; padding: 0; text-align: start; white-space: normal }
.scene span { display: block; margin-top: 0.3rem; font: 0.9rem/1.1 var(--font-heading) }
.scene:hover .picture { box-shadow: 0 0 0 3px var(--gold) }
.scene[aria-current] .picture { box-shadow: 0 0 0 3px var(--red) }
.scene[aria-current] span { color: var(--red) }

@media (width < 70rem) {
  .subtitles { flex-direction: column; padding-inline: 0.7rem }
  .subtitles p { width: 100%; min-height: 5.4rem }
  .subtitles .story { font-size: 1rem }
}
