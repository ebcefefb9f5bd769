/* The drawings, whether on the stage or in a thumbnail. */
.shared-scenery { position: absolute; width: 0; height: 0 }
.picture { display: block; width: 100%; height: auto; user-select: none }

.sign {
  font: 700 17px Georgia, "Liberation Serif", serif;
  letter-spacing: 1px;
  text-anchor: middle;
  fill: #4a3340;
  stroke: none;
}
.sign.gilt { fill: #ffe9a3 }

.at-morning, .at-dusk, .at-night { opacity: 0 }
.light-morning .at-morning, .light-dusk .at-dusk, .light-night .at-night { opacity: 1 }

.actor { fill: none; stroke: #33263a; stroke-width: 3; stroke-linecap: round; stroke-linejoin: round }
.joint { transform: rotate(1deg) }
[data-fact="palm_bent"] .joint { transform: rotate(12.5deg) }

.torrent { opacity: 0 }
.water { transform: translateY(150px) }
.flood.up .torrent { opacity: 1 }
.flood.up .water { transform: none }
.foam { fill: none; stroke: #e2f6f8; stroke-width: 5; stroke-linecap: round; stroke-dasharray: 40 70 10 80 }

.noise {
  font: italic 900 130px Georgia, "Liberation Serif", serif;
  fill: #ffd23c;
  stroke: #33263a;
  stroke-width: 22;
  stroke-linejoin: round;
  paint-order: stroke;
  rotate: -6deg;
}
