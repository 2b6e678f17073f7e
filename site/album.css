/* The album under the yard. */
.album { container-type: inline-size; margin-top: 1rem; padding: .6rem 1.1rem 1.1rem }
.album [role=tab] { font: 600 1.1rem var(--font-heading) }
.album-panel { min-height: 19rem; padding-top: .8rem }

.tally { margin: .2rem 0 .8rem; font: 1.05rem var(--font-heading) }
.shelf {
  display: grid;
  grid-template-columns: repeat(4, 1fr);
  gap: .5rem;
  margin: 0;
  padding: 0;
  list-style: none;
}
.shelf li {
  display: grid;
  grid-template-columns: 4rem 1fr;
  align-content: center;
  column-gap: .6rem;
  margin: 0;
  padding: .4rem .6rem;
  border: 2px dashed var(--rule);
  border-radius: 12px;
  color: var(--muted-foreground);
}
.shelf li.found { border-style: solid; background: white; color: var(--ink) }
.shelf svg { grid-row: span 2; width: 4rem }
.shelf li:not(.found) svg { filter: brightness(0); opacity: .12 }
.shelf b {
  align-self: end;
  font-family: var(--font-heading);
  font-size: 1.05rem;
  line-height: 1.15;
}
.shelf b::first-letter { text-transform: uppercase }
.shelf .link { font-size: inherit }

.dreams {
  display: grid;
  grid-template-columns: repeat(auto-fill, minmax(min(19rem, 100%), 1fr));
  gap: .5rem;
  margin: 0;
  padding: 0;
  list-style: none;
}
.dreams li {
  display: grid;
  grid-template-columns: 2.2rem 1fr;
  align-content: center;
  align-items: center;
  column-gap: .6rem;
  margin: 0;
  padding: .4rem .6rem;
  border: 2px solid var(--rule);
  border-radius: 12px;
  background: white;
}
.dreams svg { grid-row: span 2; width: 2.2rem }
.dreams b { font: 600 1.05rem/1.15 var(--font-heading) }
.dreams .link { font-size: inherit }

.limb-name { display: inline-flex; align-items: center; gap: .5rem }
.limb-name .limb-icon { width: 30px; height: 30px }

.diary { max-height: 26rem; margin: 0; padding: 0; overflow-y: auto; list-style: none }
.diary li {
  display: grid;
  grid-template-columns: 8.5rem 1fr;
  align-items: baseline;
  gap: .6rem;
  margin: 0;
  padding: .4rem 0;
  border-bottom: 1px solid var(--rule);
}
.diary small { color: var(--muted-foreground) }
.diary span { font: 1.05rem/1.35 var(--font-heading) }

@media (max-width: 60rem) {
  /* The table of limbs reaches this far into the padding. */
  .album { padding-inline: .625rem }
  .album [role=tablist] { flex-wrap: wrap; gap: 0 }
  .album [role=tab] { padding-inline: .45rem; font-size: 1rem }
  .diary li { grid-template-columns: 1fr; gap: 0 }
  .shelf { grid-template-columns: 1fr 1fr }
  .shelf li { grid-template-columns: 1fr; justify-items: center; text-align: center }
}

@container (width < 16rem) { .shelf { grid-template-columns: 1fr } }
