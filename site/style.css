@import "stet/look";
@import "./art.css";
@import "./scenery.css";
@import "./stage.css";
@import "./card.css";
@import "./album.css";
@import "./dialogs.css";

@palette { color: #a8432f; gray: warm }

:root {
  --ink: #3b2c2a;
  --paper: #fffaf0;
  --rule: #e3d5bb;
  --radius: 10px;
  --warning-height: 0px;
  --font-heading: "Iowan Old Style", "Palatino Linotype", Palatino, Georgia, serif;
}

html, body { background: #f6ecd8 }
p { margin: 0 }
h1, h2, h3 { margin: 0; color: var(--ink); font-family: var(--font-heading) }
:is(.care-panel, dialog footer) button:not(.plain, .primary) { background: #f1e2c2 }
:is(.care-panel, dialog footer) button:not(.plain, .primary, :disabled):hover {
  background: #e9d4a6;
}
/* The page is no wider than lets the whole stage fit in the window's height. */
.page {
  max-width: clamp(68rem, 160vh + 8rem, 100rem);
  margin: auto;
  padding: 0 1.25rem calc(3rem + var(--warning-height));
  color: var(--ink);
  background: none;
}

.masthead {
  display: flex;
  flex-wrap: wrap;
  align-items: center;
  gap: .25rem 1rem;
  padding: .7rem 0;
}
.masthead h1 { font-size: 1.8rem; font-style: italic }
.clock {
  margin-inline-end: auto;
  color: var(--muted-foreground);
  font-family: var(--font-heading);
  font-size: 1.1rem;
}
.controls { display: flex }
.page > .alert { margin-bottom: .8rem }

/* The warning has the foot of the window to itself, so nothing moves under a finger as it comes. */
.unsaved {
  position: fixed;
  inset: auto 0 0;
  z-index: 6;
  display: grid;
  place-items: center;
  min-height: var(--warning-height);
  padding: .25rem .8rem;
  background: #a8321f;
  color: white;
  font-weight: 600;
  line-height: 1.25;
  text-align: center;
}
:root:has(.unsaved) {
  --warning-height: 3rem;
  scroll-padding-bottom: calc(var(--warning-height) + .5rem);
}
@media (max-width: 19rem) { :root:has(.unsaved) { --warning-height: 4rem } }
.page.has-warning dialog {
  bottom: var(--warning-height);
  max-height: calc(95dvh - var(--warning-height) - .5rem);
}
.page.has-warning dialog::backdrop { bottom: var(--warning-height) }
.page.has-warning .toasts { --toasts-inset: auto 1rem calc(var(--warning-height) + 1rem) auto }

.playground {
  display: grid;
  grid-template-columns: minmax(0, 1fr) 23.5rem;
  gap: 1.1rem;
  align-items: start;
}
.stage, .care, .album {
  border: 2px solid var(--ink);
  border-radius: 16px;
  background: var(--paper);
  overflow: hidden;
}
.caption {
  display: grid;
  align-items: center;
  min-height: 4.1rem;
  padding: .4rem 1.1rem;
  border-top: 2px solid var(--ink);
  font: 1.12rem/1.35 var(--font-heading);
}

.minds {
  display: flex;
  flex-wrap: wrap;
  align-items: center;
  gap: .4rem;
  min-height: 3.3rem;
  padding: .55rem 1.1rem;
  background: #f9efd9;
  outline: none;
}
.minds h2 { margin-inline-end: .3rem; font-size: 1rem }
.minds p { color: var(--muted-foreground) }
.stage .minds button {
  border: 1.5px solid var(--ink);
  border-radius: 2rem;
  background: color-mix(in srgb, var(--dye) 35%, white);
}
.stage .minds button:enabled:hover { background: color-mix(in srgb, var(--dye) 60%, white) }

.mood {
  padding: .05rem .55rem;
  border-radius: 1rem;
  background: var(--mood);
  font-size: .82rem;
  font-weight: 600;
  white-space: nowrap;
}
.mood-cheery { --mood: #ffdf7e }
.mood-calm { --mood: #bfe3b4 }
.mood-grumpy { --mood: #f7b49f }
.mood-glum { --mood: #bccbe8 }

.pips { display: inline-flex; gap: 3px }
.pips i {
  width: var(--pip, 14px);
  height: var(--pip, 14px);
  border-radius: 50%;
  background: var(--rule);
}
.pips .filled { background: var(--filled, var(--ink)) }

@media (max-width: 60rem) {
  .page { padding-inline: .6rem }
  .masthead { gap: 0 1rem; padding-block: .4rem .2rem }
  .masthead h1 { flex-basis: 100%; font-size: 1.5rem }
  .controls span { display: none }
  .playground { grid-template-columns: minmax(0, 1fr); gap: .6rem }
  .stage { display: contents }
  .theater {
    border: 2px solid var(--ink);
    border-radius: 16px;
    background: var(--paper);
    overflow: hidden;
  }
  .caption { min-height: 4.9rem; padding-inline: .7rem; font-size: .95rem; line-height: 1.25 }
  .minds { flex-wrap: nowrap; padding: 0; overflow-x: auto; background: none; white-space: nowrap }
  .minds > * { flex: none }
  .minds p { flex: 1; white-space: normal }
}

/* On a phone the picture stays in view, so that you can watch what the card's buttons do. */
@media (max-width: 34rem) and (min-height: 40rem) {
  .theater { position: sticky; top: 0; z-index: 5 }
  html { scroll-padding-top: 25rem }
}

@media (prefers-reduced-motion: reduce) {
  svg, svg * { animation: none !important; transition: none !important }
}

/* A contrast theme takes away every background that isn't one of its own colors. So what's picked
   takes the theme's highlight, over any colors that it has otherwise. */
@media (forced-colors: active) {
  [aria-selected=true], [aria-pressed=true], [aria-current=page] {
    forced-color-adjust: none;
    border-color: CanvasText !important;
    outline-color: CanvasText !important;
    background: Highlight !important;
    box-shadow: none !important;
    color: HighlightText !important;
  }
  :is([aria-selected=true], [aria-pressed=true]) :is(small, span) { background: none; color: inherit }
  button:disabled { opacity: 1 }
  .unsaved { border-top: 2px solid }

  /* A full pip is solid, and an empty one is an outline. */
  :is(.pips, .bar) i { border: 1px solid; background: Canvas }
  :is(.pips, .bar) .filled, .hearts.pips i { background: CanvasText }
  .hearts.pips i { border: none }
  .hearts.pips i:not(.filled)::after {
    content: "";
    display: block;
    height: 100%;
    background: Canvas;
    clip-path: inherit;
    scale: .75;
  }
}
