/* The inks and dyes that creatures and limbs are drawn in, wherever they appear. */
.dye-mossop { --dye: #7fb069 }
.dye-tansy { --dye: #f6c244 }
.dye-odo { --dye: #6db3e0 }
.dye-brack { --dye: #e8765a }
.dye-wimple { --dye: #b592e0 }
.dye-pip { --dye: #f7a6c1 }
.dye-nib { --dye: #5fcfbd }
.dye-dumpkin { --dye: #f5a050 }
.dye-fen { --dye: #c8dc6c }
.dye-tuppy { --dye: #cfc6bd }

.skin, .pale, .horn, .joint, .white, .lid, .toadstool, .bobble, .open-mouth, .detail, .tube path {
  stroke: var(--ink);
  stroke-width: 2.5;
  stroke-linecap: round;
  stroke-linejoin: round;
}
.skin, .unlined, .lid { fill: var(--dye) }
.pale, .joint { fill: #fff6e0 }
.horn { fill: #5b4640 }
.toadstool { fill: #e2574c }
.bobble { fill: #ffe27a }
.tummy { fill: #fff6e0; opacity: .6 }
.detail { fill: none; stroke-width: 2 }
.detail.faint { opacity: .35 }
.joint, .white, .lid { stroke-width: 1.8 }
.joint + .detail { stroke-width: 1.2 }
.medal.handy { fill: #dd9a62 }
.medal.deft { fill: #eef2f6; scale: 1.12 }
.medal.masterly { fill: #ffd21f; scale: 1.3 }
.suckers { stroke: #fff6e0; stroke-width: 4; stroke-linecap: round; opacity: .8 }
.suckers.large { stroke-width: 7; opacity: .5 }
.white, .glint { fill: white }
.pupil { fill: var(--ink) }
.open-mouth { fill: #8c3a45; stroke-width: 2 }
.shadow { fill: #23401c; opacity: .18 }
.dots { stroke: var(--ink); stroke-width: 6; stroke-linecap: round }
.hill-face { opacity: .6 }
.hill-face :is(.white, .detail) { stroke-width: 1.1 }
.hill-face .dots { stroke-width: 4 }
.ribbon .hem { stroke: #fff6e0; stroke-width: 6; stroke-linejoin: round }
.ribbon :is(.skin, .pale) { stroke-width: 1.8 }

.tube path { fill: none }
.tube .edge { stroke-width: 11.5 }
.tube .core { stroke: var(--dye); stroke-width: 6.5 }
.tube.thin .edge { stroke-width: 8.5 }
.tube.thin .core { stroke-width: 4 }

.limb-icon, .face-icon { flex: none; overflow: visible }

/* A limb fidgets in its own mood, whatever its wearer feels. */
.lift { transition: rotate .5s }
.arm.feels-cheery .fidget { animation: swing .8s ease-in-out infinite alternate; --swing: 16deg }
.arm.feels-calm .fidget { animation: swing 2.6s ease-in-out infinite alternate; --swing: 7deg }
.arm.feels-glum .fidget { animation: swing 4s ease-in-out infinite alternate; --swing: 3deg }
.feels-grumpy .fidget { animation: twitch 2.8s linear infinite }
.feels-cheery:not(.arm) .fidget { animation: tap 2.2s ease-in-out infinite }
.fidget { animation-delay: var(--offbeat, 0s) !important }
.upright { animation: breathe 2.4s ease-in-out var(--offbeat, 0s) infinite alternate }
.figure .eye { animation: blink 5.5s linear var(--offbeat, 0s) infinite }

@keyframes swing { from { rotate: calc(-1 * var(--swing)) } to { rotate: var(--swing) } }
@keyframes twitch {
  0%, 20%, 100% { rotate: 0deg }
  4%, 12% { rotate: -11deg }
  8%, 16% { rotate: 4deg }
}
@keyframes tap { 0%, 20%, 40%, 100% { rotate: 0deg } 10%, 30% { rotate: -13deg } }
@keyframes breathe { to { scale: 1.01 1.025 } }
@keyframes blink { 0%, 95%, 100% { scale: 1 1 } 97.5% { scale: 1 .1 } }
