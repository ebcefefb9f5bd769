@import "stet/look";
@import "./styles/picture.css";
@import "./styles/stage.css";
@import "./styles/panel.css";
@import "./styles/prospects.css";
@import "./styles/cinema.css";
@import "./styles/board.css";
@import "./styles/take_out.css";
@import "./styles/album.css";
@import "./styles/scrolling.css";

@palette { color: #c2412d; gray: warm }

:root {
  --font-heading: "Iowan Old Style", "Palatino Linotype", Palatino, Georgia, "Liberation Serif", serif;
  --ink: #33263a;
  --faded-ink: #6d5c66;
  --paper: #f8efdc;
  --slip: #fffbf1;
  --edge: #dfcdab;
  --red: #c2412d;
  --green: #2c6b4b;
  --gold: #f4c24f;
}

html, body, .book { background: var(--paper); color: var(--ink) }
.row > button, footer > button { border: 1px solid var(--edge); background: var(--slip) }
:is(.row, footer) > button:hover { border-color: var(--red) }
h1, h2, h3 { font-family: var(--font-heading); letter-spacing: 0 }

.book {
  display: grid;
  grid-template:
    "masthead masthead" auto
    "stage panel" auto
    "board panel" 1fr
    / minmax(0, 1fr) minmax(24rem, 33%);
  gap: 0.9rem 1.5rem;
  max-width: 108rem;
  margin: 0 auto;
  padding: 0.9rem 1.5rem 1.5rem;
}

.masthead { grid-area: masthead; display: flex; flex-wrap: wrap; align-items: center; gap: 0.25rem }
.masthead h1 { margin: 0 auto 0 0; font-size: clamp(1.6rem, 3vw, 2.3rem); line-height: 1.1 }
.masthead em { color: var(--red) }

@media (width < 56rem) {
  .book { display: flex; flex-direction: column; gap: 0.7rem; padding: 0.7rem }
  .masthead { justify-content: center }
  .masthead h1 { width: 100%; text-align: center }
}
