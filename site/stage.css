/* How creatures move while they act something out. */
.resident { transition: translate .9s ease-in-out, scale .9s ease-in-out }
.figure.walking .upright { animation: waddle .3s ease-in-out infinite alternate }
.resident.busy .halo, .figure.climb .shadow { opacity: 0 }
.dozing .figure .eye { animation: none; scale: 1 .1 }
.dozing .figure .limb .fidget { animation: none }
.picture .reaching .upright { animation: munch .45s ease-in-out infinite alternate }
.figure .limb.at-work .fidget {
  animation: swing .16s ease-in-out infinite alternate;
  --swing: 26deg;
}
.limb.in-flight { animation: fly 1.1s ease-in-out }
.figure .limb.in-flight .fidget {
  animation: tumble 1.1s ease-in-out;
  animation-delay: 0s !important;
}
.figure.juggling .upright { animation: hop .55s ease-in-out 2 }
.figure.sprouting { animation: sprout 1.4s cubic-bezier(.3, 1.4, .5, 1) }

.effects { pointer-events: none }
.effects text { font: italic 600 28px var(--font-heading); fill: var(--ink); text-anchor: middle }
.effects :is(.gain, .noise) {
  stroke: #fffaf0;
  stroke-width: .25em;
  stroke-linejoin: round;
  paint-order: stroke;
  animation: pop .4s;
}
/* In a small picture, a noise grows as the names do. */
.effects .noise { font-size: max(28px, var(--name-size)) }
.picture .keepsake { animation: pop .8s }
.saying { animation: pop .5s }
.note { fill: var(--ink) }
.speck { opacity: 0; animation: rise .9s ease-out infinite }
.speck.falling { animation: fall 1.4s ease-in infinite }

.dreamland { animation: dawn .9s }
.dusk { fill: #2c2458; opacity: .55 }
.beams { fill: var(--dye); opacity: .4; animation: wheel 24s linear infinite }
.prop, .fanfare { animation: pop .8s }
.effects .fanfare text { font-size: 42px }
/* The newest pennant is run up as its dream is lived. */
.dreamland ~ .bunting > :last-child .pennant { animation: hoist 2.2s ease-out }

.gloom { fill: #9aa8c0; animation: pop .6s }
.rain {
  stroke: #4f86c2;
  stroke-width: 2.5;
  stroke-linecap: round;
  stroke-dasharray: 5 9;
  animation: rain .8s linear infinite;
}
.thought { color: var(--ink); font-size: 26px }

@keyframes rain {
  from { translate: 0 -8px }
  70% { opacity: 1 }
  to { translate: 0 6px; opacity: 0 }
}
@keyframes waddle { from { rotate: -5deg } to { rotate: 5deg; translate: 0 -5px } }
@keyframes munch { to { scale: .97 1.05 } }
@keyframes hop { 50% { translate: 0 -18px } }
@keyframes fly {
  from { translate: var(--from-x) var(--from-y) }
  50% { translate: calc(var(--from-x) / 2) calc(var(--from-y) / 2 - 110px + var(--from-x) / 8) }
}
@keyframes tumble { from { rotate: -360deg } 50% { scale: 1.4 } }
@keyframes sprout {
  from { translate: -190px -130px; scale: .05 }
  45% { translate: -160px -170px; scale: .55 }
}
@keyframes dawn { from { opacity: 0 } }
@keyframes wheel { to { rotate: 360deg } }
@keyframes hoist {
  from { translate: 0 300px; scale: 0 }
  30% { translate: 0 220px; scale: 2.6 }
}
@keyframes pop { from { scale: .3; opacity: 0 } 70% { scale: 1.08 } }
@keyframes rise { from, 70% { opacity: 1 } to { translate: var(--spread) -105px } }
@keyframes fall { from, 80% { opacity: 1 } to { translate: var(--spread) 200px; rotate: 200deg } }
