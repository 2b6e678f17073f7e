dialog { border: 2px solid var(--ink); border-radius: 16px; background: var(--paper); color: var(--ink) }
dialog h2 { font-size: 1.4rem }

/* Arranging a trade. */
dialog.trade { width: 52rem; max-width: calc(100vw - 1rem); max-height: calc(100dvh - 1rem); padding: 1.1rem 1.2rem 0 }
.listeners { display: grid; grid-auto-flow: column; grid-auto-columns: minmax(4.7rem, 1fr); gap: .35rem; margin: .7rem 0; overflow-x: auto }
.listeners .face-icon { width: 36px; height: 38px }
.sides { display: grid; grid-template-columns: 1fr 1fr; gap: 1rem; margin: 0 }
.side { display: grid; gap: .3rem; align-content: start }
.side > svg { width: 100%; border: 2px solid var(--ink); border-radius: 12px; background: #dff0f3 }
.side.short > svg { background: #f8ddd2 }
.side .reach { color: #2f6b35; font-size: .9rem; text-align: center }
.side.short .reach { color: #a8321f; font-weight: 600 }
.berry-line { stroke: #d63e6c; stroke-width: 1.5; stroke-dasharray: 3 6; opacity: .7 }
.reaching .arm .fidget { animation: none }
.offers { display: grid; grid-template-columns: repeat(4, 1fr); gap: .3rem }
.offers .mood { margin: .15rem 0 .1rem; font-size: .72rem }
.offers .tile { grid-template-rows: auto auto 1fr auto; align-content: stretch }
.tile.refused { border-style: dashed; background: none }
.tile.refused .limb-icon { opacity: .35 }
.trade footer { position: sticky; bottom: 0; display: flex; flex-wrap: wrap; align-items: center; justify-content: end; gap: .5rem; margin: 0; padding: .8rem 0 1rem; background: var(--paper) }
.verdict { flex: 1 1 18rem; font: 1.08rem/1.3 var(--font-heading) }

@media (max-width: 40rem) {
  dialog.trade { padding-inline: .7rem }
  dialog h2 { font-size: 1.15rem }
  .sides { gap: .5rem }
  .side .reach { font-size: .78rem }
  .offers { grid-template-columns: 1fr 1fr }
  .offers .limb-icon { width: 38px; height: 38px }
}
