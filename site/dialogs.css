dialog {
  border: 2px solid var(--ink);
  border-radius: 16px;
  background: var(--paper);
  color: var(--ink);
}
dialog h2 { font-size: 1.4rem }
dialog:is(.trade, .shift, .biography) { container-type: inline-size }

/* Arranging a trade. */
dialog.trade {
  width: 52rem;
  max-width: calc(100vw - 1rem);
  max-height: calc(100dvh - 1rem);
  padding: 1.1rem 1.2rem 0;
}
.listeners {
  display: grid;
  grid-auto-flow: column;
  grid-auto-columns: minmax(4.7rem, 1fr);
  gap: .35rem;
  margin: .7rem 0;
  overflow-x: auto;
}
.listeners .face-icon { width: 36px; height: 38px }
.sides { display: grid; grid-template-columns: 1fr 1fr; gap: 1rem; margin: 0 }
.side { display: grid; gap: .3rem; align-content: start }
.side > svg { width: 100%; border: 2px solid var(--ink); border-radius: 12px; background: #dff0f3 }
.side.short > svg { background: #f8ddd2 }
.side .reach { color: #2f6b35; font-size: .9rem; text-align: center }
.side.short .reach { color: #a8321f; font-weight: 600 }
.berry-line { stroke: #d63e6c; stroke-width: 1.5; stroke-dasharray: 3 6; opacity: .7 }
.reaching .arm .fidget { animation: none }
.offers { display: grid; grid-template-columns: repeat(4, 1fr); gap: .3rem }
.offers .mood { margin: .15rem 0 .1rem; font-size: .72rem }
.offers .tile { grid-template-rows: auto auto 1fr auto; align-content: stretch }
.tile.refused { border-style: dashed; background: none }
.tile.refused .limb-icon { opacity: .35 }
.trade footer {
  position: sticky;
  bottom: 0;
  display: flex;
  flex-wrap: wrap;
  align-items: center;
  justify-content: end;
  gap: .5rem;
  margin: 0;
  padding: .8rem 0 1rem;
  background: var(--paper);
}
.verdicts { flex: 1 1 18rem }
.verdict { font: 1.08rem/1.3 var(--font-heading) }
.lending { color: var(--muted-foreground); font-size: .88rem; line-height: 1.25 }

@media (max-width: 40rem) {
  dialog.trade { padding-inline: .7rem }
  dialog h2 { font-size: 1.15rem }
  .sides { gap: .5rem }
  .side .reach { font-size: .78rem }
  .offers { grid-template-columns: 1fr 1fr }
  .offers .limb-icon { width: 2.375rem; height: 2.375rem }
}

/* Moving a limb to another socket. */
dialog.shift { width: 25rem; max-width: calc(100vw - 1rem); padding: 1.1rem 1.2rem 1rem }
.shift > p { margin-top: .2rem }
.sockets { display: grid; gap: .5rem; margin: .8rem 0; padding: 0; list-style: none }
.sockets li { margin: 0 }
.sockets .tile {
  grid-template-columns: auto auto 1fr;
  justify-items: start;
  align-items: baseline;
  column-gap: .6rem;
  width: 100%;
  padding-inline: .5rem;
  font-size: 1rem;
  text-align: start;
}
.sockets .tile:disabled { border-color: var(--rule); opacity: 1 }
.sockets .limb-icon { grid-row: span 2; align-self: center }
.sockets :is(b, span) { padding-top: .4rem }
.sockets .tile small { grid-column: span 2; font-size: .8rem }
.sockets p { margin: .2rem .3rem 0; color: #a8321f; font-size: .88rem; line-height: 1.25 }
.shift footer { display: flex; justify-content: end; margin: 0 }

/* A limb's biography. It hangs from the top, so that its buttons stay put as pages turn. */
dialog.biography {
  width: 38rem;
  max-width: calc(100vw - 1rem);
  max-height: 90dvh;
  margin-top: 5dvh;
  padding: .6rem 1.4rem 1.2rem;
}
.biography nav {
  display: flex;
  align-items: center;
  gap: .2rem;
  margin-inline: -.6rem;
  color: var(--muted-foreground);
}
.biography nav .end { margin-inline-start: auto }
.frontispiece { display: flex; align-items: center; gap: 1.1rem; margin: .4rem 0 1rem }
.frontispiece > div { display: grid; gap: .25rem }
.frontispiece h2 { font-size: 1.7rem; font-style: italic }
.frontispiece .limb-icon {
  width: 7rem;
  height: 7rem;
  padding: .7rem;
  border: 2px solid var(--ink);
  border-radius: 50%;
  background: #dff0f3;
}
.find { color: var(--muted-foreground); font-style: italic }
.totals {
  display: flex;
  flex-wrap: wrap;
  align-items: center;
  gap: .7rem 1rem;
  padding: .8rem 0;
  margin: 0;
  border-block: 1px solid var(--rule);
}
.totals dl {
  display: grid;
  flex: 1 1 18rem;
  grid-template-columns: auto 1fr;
  gap: .2rem .7rem;
  margin: 0;
  align-items: center;
}
.totals :is(dt, dd) { margin: 0; font-size: .88rem; text-transform: none }
.drops { display: flex; gap: .3rem; margin: 0; padding: 0; list-style: none }
.drops li {
  display: grid;
  width: 3.3rem;
  margin: 0;
  padding: .3rem 0;
  border-radius: 10px;
  background: var(--mood);
  font-size: .76rem;
  text-align: center;
}
.drops b { font-size: 1.15rem }
.chapters { margin: 1rem 0 0 .6rem; padding: 0; list-style: none }
.chapters li {
  position: relative;
  margin: 0;
  padding: 0 0 1rem 1.3rem;
  border-inline-start: 4px solid var(--dye);
}
.chapters li::before {
  content: "";
  position: absolute;
  top: 0;
  left: -12px;
  width: 20px;
  height: 20px;
  border: 2px solid var(--ink);
  border-radius: 50%;
  background: var(--dye);
}
.chapters li:last-child { padding-bottom: 0; border-color: transparent }
.chapters li.inherited { border-inline-start-style: dotted; font-style: italic }
.chapters h3 { font-size: 1.1rem; line-height: 20px; margin-bottom: .2rem }
.chapters .dreamed { font-weight: 600 }
.chapters small, .chapters .stay { color: var(--muted-foreground); font-weight: normal }

/* The guide. */
dialog.guide { width: 36rem; max-width: calc(100vw - 1rem) }
.guide h2 { outline: none }
.guide h3 { margin: .9rem 0 .15rem; font-size: 1.1rem }
.guide p + p { margin-top: .4rem }
.guide p.muted { margin-top: .9rem }
.guide footer {
  display: flex;
  flex-wrap: wrap;
  justify-content: space-between;
  gap: .5rem;
  margin-top: 1rem;
}

/* In a very narrow window, or on a phone with large text, the rows are broken up. */
@container (width < 18.5rem) {
  .offers { grid-template-columns: 1fr }
  .sockets .tile { grid-template-columns: auto 1fr }
  .sockets .limb-icon { grid-row: span 3 }
  .sockets span { padding-top: 0 }
  .sockets .tile small { grid-column: auto }
  .biography nav { flex-wrap: wrap }
}
@container (width < 17rem) {
  .frontispiece { flex-direction: column; align-items: start; gap: .4rem }
  .frontispiece .limb-icon { width: 4.5rem; height: 4.5rem }
  .totals dl { grid-template-columns: 1fr }
  .drops { display: grid; flex: 1; grid-template-columns: 1fr 1fr }
  .drops li { width: auto }
}

/* A verdict that would fill much of the window scrolls with the rest. */
@container (width < 15rem) { .trade footer { position: static } }
@media (max-height: 20rem) { .trade footer { position: static } }
