/* The room that's left round whatever is scrolled to. src/scrolling.stet says what is, and when. */

/* For the focus ring, and for the ring round a hinted offer. */
button, .cork { scroll-margin-block: 0.5rem }
.cause.hinted { scroll-margin-bottom: 0.6rem }

/* For the board's arrows, which are this wide. */
.cork { scroll-padding-inline: 2.5rem }

/* Beside the stage, the panel scrolls by itself. This is for the link above its heading. */
@media (width >= 56rem) {
  .panel { scroll-padding-top: 3rem }
}

/* On a phone, the stage stays at the top of the window, and the rest scrolls under it. */
@media (width < 56rem) and (aspect-ratio < 2/3) {
  .stage { position: sticky; top: 3px; z-index: 1 }
  .stage:has(.frames) { padding-bottom: 0.3rem; background: var(--paper) }

  :root {
    --town-height: 56vw;  /* The town is about as wide as the window, and 9/16 as high. */
    --frames-height: 4.75rem;  /* A frame's picture is 3.5rem high. The rest is border and padding. */
    --gap-under-stage: 3rem;
  }

  /* The browser needs a margin before it scrolls, so the stage's height is estimated here. A button
     that the keyboard reaches may be too tall to spare the gap, and may be under the film, whose
     subtitles vary. So it gets no margin, and `show_focused_button` measures the stage instead. */
  .panel :not(button:focus-visible) { scroll-margin-top: calc(var(--town-height) + var(--gap-under-stage)) }
  .stage:has(.frames) ~ .panel :not(button:focus-visible) {
    scroll-margin-top: calc(var(--town-height) + var(--frames-height) + var(--gap-under-stage));
  }
}

/* This is taller than the page ever is. See `ShowFilmAfterRouter`. */
.room-to-scroll { position: absolute; top: 0; width: 1px; height: 1000rem }
