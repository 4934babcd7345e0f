@import "stet/look";

@palette { color: #f5bf4b; gray: warm }

:root {
  --font-heading: "Rockwell", "Clarendon", Georgia, "DejaVu Serif", serif;
  --night: #150a1b;
  --plum: #24132c;
  --raised: #321b3b;
  --edge: #4d2c50;
  --gold: #f5bf4b;
  --cream: #fff3dc;
  --dim: #c3adc0;
  --alarm: #ff6b7d;
}

html, body, .circus { background: var(--night); color: var(--cream); }

/* The page is only as wide as lets the stage and its controls fit the window's height. */
.circus {
  --notices-height: 0rem;
  max-width: max(66rem, (100dvh - 15.5rem - var(--notices-height)) * 5 / 3 + 24rem);
  margin: 0 auto;
  padding: 0 1rem 0.75rem;
}

.circus > header {
  display: flex;
  flex-wrap: wrap;
  align-items: center;
  gap: 0.25rem 1rem;
  min-height: 4rem;
}

h1 { font: 700 1.4rem var(--font-heading); color: var(--gold); text-shadow: 0 2px #8f1d38; }
h2 { font: 700 1.05rem var(--font-heading); color: var(--gold); }
h2 small { font: 0.8rem var(--font-sans); letter-spacing: 0; }
h1, p { margin: 0; }
small { color: var(--dim); }

.extras { display: flex; }
[role="tablist"] { margin-inline: auto; gap: 0; border: 0; box-shadow: none; }

[role="tab"] {
  flex: initial;
  flex-direction: column;
  gap: 0;
  justify-content: end;
  height: auto;
  padding: 0.3rem 0.5rem;
  line-height: 1.25;
  white-space: normal;
}

.act {
  display: grid;
  grid-template: "stage aside" auto "under aside" 1fr "under go" auto / minmax(0, 1fr) 21.25rem;
  gap: 0.75rem;
  margin: 0;
  padding: 0;
}

aside { grid-area: aside; display: flex; flex-direction: column; gap: 0.75rem; }
.under { grid-area: under; display: flex; flex-wrap: wrap; gap: 0.75rem; }

.panel {
  display: flex;
  flex: 1;
  flex-direction: column;
  gap: 0.5rem;
  min-width: 0;
  padding: 0.75rem;
  border: 1px solid var(--edge);
  border-radius: 0.75rem;
  background: var(--plum);
}

.panel h2 { display: flex; flex-wrap: wrap; justify-content: space-between; align-items: baseline; }
button:not(.primary, .danger, .ghost, [role="tab"], ul *) { background: var(--edge); color: var(--cream); }
button:hover:enabled { filter: brightness(1.15); }
input[type="range"] { width: 100%; margin: 0; }

/* Word of a damaged save or a bad link */

.circus:has(.bulletin) { --notices-height: 3rem; }
.circus:has(.bulletin + .bulletin) { --notices-height: 6rem; }

.bulletin {
  display: flex;
  align-items: center;
  gap: 0.5rem;
  min-height: 2.5rem;
  margin-bottom: 0.5rem;
  padding-inline: 0.75rem 0.25rem;
  border: 1px solid var(--alarm);
  border-radius: 0.75rem;
  background: #5a1028;
}

.bulletin p { flex: 1; padding-block: 0.25rem; }

/* The stage */

.stage { grid-area: stage; position: relative; }

#stage {
  display: block;
  width: 100%;
  aspect-ratio: 5 / 3;
  border-radius: 0.75rem;
  touch-action: none;
}

#stage.can-grab { cursor: grab; }
#stage.pinned { position: fixed; }
.portrait { flex: none; width: 3rem; height: 3rem; }

.captions {
  position: absolute;
  inset: 0.6rem 0 auto;
  display: grid;
  gap: 0.25rem;
  pointer-events: none;
}

.caption {
  width: fit-content;
  max-width: 94%;
  margin-inline: auto;
  padding: 0.35rem 1rem;
  border: 1px solid var(--edge);
  border-radius: 1.2rem;
  background: #150a1be6;
  text-align: center;
  text-wrap: balance;
}

.caption b { margin-right: 0.25rem; font-family: var(--font-heading); color: var(--gold); }
.refusal { border-color: var(--alarm); background: #5a1028; }

/* Own Act's layout */

.workshop { flex: 1 0 100%; flex-flow: row wrap; align-items: center; gap: 0.4rem 1.25rem; }
.workshop h2 { margin: 0; }
.workshop header { display: flex; align-items: center; gap: 0.75rem; width: 100%; }
.share, .share label { display: flex; flex: 1; align-items: center; gap: 0.5rem; min-width: 0; }
.share > div { flex: 1; min-width: 0; text-align: end; }
.share span { font-size: 0.8rem; line-height: 1.1; color: var(--gold); }
.share input { flex: 1; width: 0; min-width: 4rem; background-color: var(--raised); }
.fields { display: flex; flex: 1 1 14rem; flex-direction: row; align-items: end; gap: 0.375rem; }
form.fields { flex-basis: 19rem; }
.fields label { flex: 1; gap: 0; min-width: 0; }
.fields span { font-size: 0.75rem; white-space: nowrap; }
.fields button { align-self: end; }
.fields :is(input, select) { width: 100%; min-width: 0; background-color: var(--raised); }
.meters { position: relative; }
.nudges { display: none; position: absolute; inset: auto 0.25rem 0.2rem auto; user-select: none; }
.nudges svg { display: block; width: 1.1rem; height: 0.8rem; }
.nudges span:hover { color: var(--gold); }

@media (hover: hover) {
  .meters:is(:hover, :focus-within) .nudges { display: block; }
}

/* Seats and spin */

.seats { container-type: inline-size; }

.seats ul {
  flex: 1;
  display: grid;
  grid-template-columns: repeat(6, minmax(0, 1fr));
  gap: 0.375rem;
}

.seats li, .releases li { gap: 0.125rem; padding: 0.3rem; border: 0; background: var(--raised); }
.seat { display: grid; align-content: center; flex: 1; justify-items: center; line-height: 1.2; }
.spin { flex: 0 0 13rem; justify-content: space-between; }
.spin output, .spin b { color: var(--cream); }
.spin p { font-size: 0.85rem; color: var(--dim); }

@container (max-width: 35rem) {
  .seats li { flex-direction: column-reverse; padding-inline: 0; }
}

/* Releases */

.briefing { flex: none; gap: 0.25rem; }
.solo { color: var(--gold); }
.releases ul { display: grid; flex: 1; gap: 0.3rem; }
.release { display: grid; flex: 1; grid-template-columns: minmax(0, 1fr) auto; column-gap: 0.6rem; }
.release input { height: 1.4rem; min-height: 0; }
.release .lean { grid-area: 1 / 2 / 3; align-self: center; }
.who { display: flex; align-items: center; gap: 0.4rem; }

.turn {
  width: 1.2rem;
  border-radius: 50%;
  color: var(--night);
  font: 700 0.8rem / 1.2rem var(--font-sans);
  text-align: center;
}

.angle { margin-left: auto; color: var(--cream); font-variant-numeric: tabular-nums; }

.lift {
  display: flex;
  justify-content: space-between;
  align-items: center;
  padding: 0.2rem 0.3rem 0 0;
  font-size: 0.85rem;
  color: var(--dim);
}

.lean { width: 5.5rem; color: #58c7c0; text-align: center; }
.lean small { font-size: 0.75rem; white-space: nowrap; }
.lean.over, .lean.over small { color: var(--alarm); }

.gauge {
  overflow: hidden;
  border-radius: 0.25rem;
  background: linear-gradient(var(--dim) 0 0) center / 1px no-repeat var(--night);
}

.gauge div { height: 0.5rem; background: currentColor; }

.tools { display: flex; gap: 0.375rem; }
.tools button { flex: auto; }
.advice { margin-bottom: 0.4rem; font-size: 0.85rem; line-height: 1.25; color: var(--gold); }
.reason { font-size: 0.8rem; line-height: 1.25; color: var(--dim); }
#tools .reason { margin-bottom: 0.4rem; }

.main-button {
  grid-area: go;
  position: sticky;
  bottom: 0.5rem;
  z-index: 2;
  height: 3.25rem;
  border-radius: 0.75rem;
  font: 700 1.15rem var(--font-heading);
}

.main-button:disabled { opacity: 1; filter: brightness(0.5); }

/* A control that gets the focus is scrolled clear of whatever sticks to the window's edge. */
html { scroll-padding-bottom: 5.5rem; }

/* The show */

.roll-call ol { display: grid; flex: 1; gap: 0.3rem; padding: 0; }

.roll-call li {
  display: flex;
  align-items: center;
  gap: 0.5rem;
  margin: 0;
  padding: 0.4rem 0.5rem;
  border-radius: 0.4rem;
  background: var(--raised);
}

.roll-call .replaying { outline: 2px solid var(--gold); }
.roll-call li > svg { margin-inline: 0.5rem; color: #8fe388; }
.roll-call .portrait { width: 3.75rem; height: 3.75rem; }
.roll-call p { flex: 1; }

.verdict {
  flex-flow: row wrap;
  align-items: center;
  gap: 0.5rem 1.5rem;
  min-height: 9.5rem;
  padding-inline: 1.5rem;
}

.verdict > div { flex: 1 1 14rem; }
.verdict h2 { font-size: 1.75rem; }
.verdict .stars { font-size: 2.75rem; line-height: 1; }
.stars { color: #63436a; white-space: nowrap; }
.stars .earned { color: var(--gold); }

/* Dialogs */

.help, dialog.confirm {
  border: 1px solid var(--edge);
  background: var(--plum);
  color: var(--cream);
}

.help { width: min(36rem, 100vw - 2rem); }
.help[open] { display: grid; gap: 0.9rem; }
.help > * { margin: 0; }
.help h2 { font-size: 1.4rem; outline: 0; }
.help li + li { margin-top: 0.4rem; }
.help b { color: var(--gold); }

@media (min-width: 60rem) and (max-height: 46rem) {
  html { font-size: 90%; }
}

/* The acts' titles wrap before the header does. */
@media (width > 60rem) {
  .circus > header { flex-wrap: nowrap; }
  h1, .extras { flex: none; }
}

/* The stage gives up the height that Own Act's layout takes. */
@media (width > 60rem) and (height > 40rem) {
  .act:has(.workshop) .stage {
    justify-self: center;
    width: min(100%, (100dvh - 23.5rem - var(--notices-height)) * 5 / 3);
  }
}

/* On a narrow screen everything is in one column. */
@media (max-width: 60rem) {
  .circus { padding-inline: 0.5rem; }
  .circus > header { justify-content: space-between; column-gap: 0; padding-block: 0.5rem; }
  [role="tablist"] { order: 1; width: 100%; }
  [role="tab"] { flex: auto; }
  .act { display: flex; flex-direction: column; }
  aside { display: contents; }
  .stage, .briefing { order: -1; }
}

/* Wherever the controls scroll, the stage stays in view, with the act and any refusal. In an
   upright window, it's above them. */
@media (max-width: 60rem) and (orientation: portrait) {
  .stage { position: sticky; top: 0; z-index: 2; }
  html { scroll-padding-top: calc(100vw * 3 / 5 + 1.5rem); }
}

@media (max-width: 40rem) and (orientation: portrait) {
  h1 { font-size: 1.15rem; }
  [role="tab"] { flex: 1 0 min-content; padding-inline: 0.1rem; font-size: 0.72rem; }
  .caption { font-size: 0.75rem; }
  .under { flex-flow: column; }
  .spin, .workshop { flex: none; }
  .roll-call .portrait { width: 2.5rem; height: 2.5rem; }
}

/* In a small window on its side, it's beside them. */
@media (orientation: landscape) and (min-width: 35rem) and (max-width: 60rem),
  (min-width: 60rem) and (max-height: 40rem) {
  .act {
    display: grid;
    grid-template:
      "stage under" "stage aside" 1fr "stage go" 3.25rem / minmax(0, 1fr) min(21.25rem, 54vw);
  }

  .stage {
    position: sticky;
    top: 0.5rem;
    place-self: start center;
    width: min(100%, (100svh - 7rem - var(--notices-height)) * 5 / 3);
  }

  .caption { font-size: 0.75rem; }
  aside { display: flex; }
  .under { flex-flow: column; }
  .spin, .workshop { flex: none; }

  /* It can only stick within its own rows. */
  .main-button { grid-row: 1 / -1; align-self: end; }
}
