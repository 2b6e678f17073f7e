/* The yard's backdrop, and how it changes through the day. */
.lined, .berry { stroke: var(--ink); stroke-width: 2.8; stroke-linejoin: round }
.sky, .sun, .cloud, .far-hill, .near-hill, .lawn, .mown, .fence path, .stars, .leaves {
  transition: fill 3s, opacity 3s, translate 3s;
}

.sky { fill: #c4e6f0 }
.sun { fill: #ffe27a; translate: 690px 70px }
.stars { fill: #fff8d6; opacity: 0 }
.cloud { fill: white; opacity: .85; animation: drift 50s ease-in-out infinite alternate }
.far-hill { fill: #b4d6b4 }
.near-hill { fill: #9cc796 }
.fence path { fill: #f7ecd4; stroke: #8a7560; stroke-width: 2; stroke-linejoin: round }
.lawn { fill: #b8d98a }
.mown { fill: #c4e097 }
.tuft { fill: none; stroke: #6d9c4e; stroke-width: 2.2; stroke-linecap: round; opacity: .7 }
.petals { stroke: #fffdf4; stroke-width: 6; stroke-linecap: round }
.pollen { fill: #f2b632 }
.bark { fill: #a67c58 }
.leaves { fill: #74b36b }
.leaves.dark { fill: #4f9a6b }
.berry { fill: #d63e6c; stroke-width: 2 }
.drum-side { fill: #d9594c }
.drum-cord { fill: none; stroke: #fff6e0; stroke-width: 2.5; stroke-linejoin: round }
.soil { fill: #9a6b4a }
.hole { fill: #4c3226 }
.rug { fill: #f3d9a4; stroke-width: 2 }
.rug-ring { fill: none; stroke: #d9735c; stroke-width: 5; stroke-dasharray: 14 9 }
.rug-middle { fill: #eab98a }

.morning .sky { fill: #fbe7c6 }
.morning .sun { fill: #ffc96b; translate: 600px 170px }
.evening .sky { fill: #f6b9a0 }
.evening .sun { fill: #ff9b6a; translate: 740px 180px }
.evening .far-hill { fill: #b7a9a8 }
.evening .lawn { fill: #b9c97e }
.evening .mown { fill: #c5d189 }
.night .sky { fill: #33406e }
.night .sun { fill: #f4f0dc; translate: 980px 85px }
.night .stars { opacity: 1 }
.night .cloud { opacity: .12 }
.night .far-hill { fill: #455b7c }
.night .near-hill { fill: #46697a }
.night .fence path { fill: #a9b1c2 }
.night .lawn { fill: #6f9c86 }
.night .mown { fill: #79a58c }
.night .leaves { fill: #467f6c }

@keyframes drift { from { translate: -60px 0 } to { translate: 60px 0 } }

.picture { display: block; width: 100%; user-select: none }
.theater { container-type: inline-size }
/* A px here is one of the picture's 1200 units. So once the picture is narrower than 650 pixels,
   the names take more of them, which keeps their type over 11 pixels on the screen. */
.picture { --name-size: max(21px, 62px - 6.3cqw) }
.name-tag, .name-target { font: 600 var(--name-size) var(--font-heading); text-anchor: middle }
/* The pale edge keeps the letters apart from whatever is behind them. */
.name-tag {
  fill: var(--ink);
  stroke: var(--paper);
  stroke-width: .2em;
  stroke-linejoin: round;
  paint-order: stroke;
  pointer-events: none;
}
.name-target { visibility: hidden; pointer-events: all; cursor: pointer }
.resident { cursor: pointer }
.halo {
  fill: #fffbe0;
  stroke: var(--ink);
  stroke-width: 2;
  stroke-dasharray: 5 6;
  opacity: 0;
  transition: opacity .2s;
}
.resident:is(:hover, .hovered):not(.busy) .halo { opacity: .4 }
.resident.picked:not(.busy) .halo { opacity: .9 }
.picture .resident.wanted .halo { fill: #ffdf7e; opacity: 1; scale: 1.3 }
.picture .limb { cursor: grab }
.carried { pointer-events: none; filter: drop-shadow(0 8px 4px #0004) }
.dangle { animation: swing .5s ease-in-out infinite alternate; --swing: 14deg }
