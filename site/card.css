/* The card for looking after one creature. */
.care { container-type: inline-size }
.roster {
  display: grid;
  grid-template-columns: repeat(5, 1fr);
  gap: 2px;
  padding: .4rem .4rem;
  background: #f9efd9;
}
.roster [role=tab] {
  display: grid;
  justify-items: center;
  gap: 0;
  height: auto;
  padding: .2rem 0;
  border-radius: 10px;
  font-size: .8rem;
}
.roster [role=tab][aria-selected=true] { background: white; box-shadow: inset 0 0 0 2px var(--ink) }
.roster .face-icon { width: 40px; height: 42px }

.care-panel { display: grid; gap: .7rem; padding: .7rem 1rem 1rem }
.care-panel > header { display: flex; align-items: center; gap: .5rem }
.care-panel > header h2 { font-size: 1.5rem }
.care-panel > header small {
  display: grid;
  margin-inline-start: auto;
  line-height: 1.15;
  text-align: end;
  color: var(--muted-foreground);
}

.needs { display: grid; grid-template-columns: 1fr 1fr; gap: .3rem 1rem }
.need { display: flex; align-items: center; gap: .5rem }
.need button { flex: 1; padding-inline: .4rem }
.belly { --filled: #d63e6c }
.hearts { --filled: #dd4360; --pip: 17px }
.hearts.pips i { border-radius: 0; clip-path: path("M8.5 16 C-7 6 3 -4 8.5 4 C14 -4 24 6 8.5 16Z") }
.budding { grid-column: span 2; color: var(--muted-foreground); font-size: .78rem }

.outfit { display: grid; grid-template-columns: repeat(4, 1fr); gap: .35rem }
.tile {
  position: relative;
  display: grid;
  justify-items: center;
  align-content: start;
  gap: 0;
  padding: .3rem .1rem;
  border: 2px solid var(--rule);
  border-radius: 10px;
  background: white;
  font-size: .84rem;
  line-height: 1.25;
  text-align: center;
}
.tile:hover { border-color: #b9a37c }
.tile[aria-pressed=true] { border-color: var(--ink); background: #fff1c9 }
.tile .limb-icon { width: 3.25rem; height: 3.25rem }
.tile small { color: var(--muted-foreground); font-size: .74rem }
.talents {
  position: absolute;
  top: 2px;
  right: 3px;
  display: grid;
  color: #8a5708;
  font-size: .72rem;
  font-weight: 700;
}
.talents span { display: flex; align-items: center; justify-content: end; gap: 1px }
.talents svg { width: 11px; height: 11px }

.picked-limb h3 { font-size: 1.2rem }
.limb-buttons { display: flex; flex-wrap: wrap; gap: .35rem }
.limb-buttons button { flex: auto; gap: .3rem; padding-inline: .3rem }

.chores { display: grid; gap: .45rem; margin: 0; padding: 0; list-style: none }
.chores li {
  display: grid;
  grid-template-columns: 5.8rem 1fr;
  column-gap: .7rem;
  align-items: center;
  margin: 0;
}
.chores button { grid-row: span 2; justify-content: start; padding-inline: .6rem 0 }
.chores small { color: var(--muted-foreground); line-height: 1.2 }
.skill { display: flex; align-items: center; gap: .5rem; font-size: .84rem }
.skill b { flex: 0 0 5.9rem; font-weight: 600; white-space: nowrap }
.bar { display: flex; flex: 1; gap: 1.5px }
.bar i {
  flex: 1;
  height: 10px;
  border-radius: 2px;
  background: var(--rule);
  transition: background .4s;
}
.bar i:nth-child(5n) { margin-inline-end: 3px }
.bar .filled { background: #d1891b }

.loan {
  display: flex;
  align-items: center;
  gap: .5rem;
  padding: .45rem .6rem;
  border-inline-start: 5px solid var(--dye);
  border-radius: 10px;
  background: color-mix(in srgb, var(--dye) 16%, white);
  font-size: .84rem;
  line-height: 1.25;
}
.loan p { flex: 1 }
.loan button { flex: none; padding-inline: .6rem }

.dream {
  display: grid;
  gap: .2rem;
  padding-top: .6rem;
  border-top: 1px solid var(--rule);
  font-size: .84rem;
  line-height: 1.25;
}
.dream h3 { font-size: 1.05rem; font-style: italic; line-height: 1.2; text-wrap: pretty }
.dream-need { color: var(--muted-foreground) }
.in-reach { display: flex; align-items: center; justify-content: space-between; gap: .5rem }
.in-reach button { flex: none }

/* In a very narrow window, or on a phone with large text, the rows are broken up. */
@container (width < 20rem) {
  .roster { grid-template-columns: repeat(auto-fit, minmax(3.25rem, 1fr)) }
  .care-panel { padding-inline: .6rem }
  .care-panel > header { flex-wrap: wrap; row-gap: .1rem }
  .care-panel > header small { flex-basis: 100%; text-align: start }
  .needs { grid-template-columns: 1fr }
  .need .pips { min-width: 65px }
  .budding { grid-column: auto }
  .outfit { grid-template-columns: 1fr 1fr }
  .chores { gap: .7rem }
  .chores button { grid-row: auto }
  .chores .skill { grid-area: 2 / span 2 }
  .loan, .in-reach { flex-wrap: wrap }
  .loan p { flex-basis: 100% }
}
