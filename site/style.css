@import "stet/look";

/* .show says where the round is. It has .phase-studying, .phase-building or .phase-revealed, and
   also .in-rehearsal from the start of a rehearsal through its verdict. */

@palette { color: #f2c464 }

:root {
  --font-heading: Georgia, "Liberation Serif", serif;
  --radius: 10px;
  --gold: #f2c464;
  --cream: #fff3da;
  --teal: #7df0dc;
  --night: #130d24;
  --panel: #1f1738;
  --line: #40346a;
  --faint: #b9aed6;
}

body { background: var(--night); }

.show {
  display: flex;
  flex-direction: column;
  gap: 0.75rem;
  max-width: 100rem;
  height: 100dvh;
  max-height: 62rem;
  margin-inline: auto;
  padding: 0.9rem 1.25rem 1.25rem;
  background: var(--night);
  color: var(--cream);
}

.show > header { display: flex; align-items: center; gap: 0.4rem; }
.show > header [aria-pressed]:not(:hover) { background: none; }
.still[aria-pressed="true"] { color: var(--teal); box-shadow: inset 0 0 0 1px; }
.still[aria-pressed="true"] svg { fill: currentColor; }

h1 { margin-inline-end: auto; color: var(--gold); font-size: clamp(1.1rem, 4.6vw, 2rem); }

main {
  display: grid;
  flex: 1;
  grid-template: minmax(0, 1fr) / minmax(0, 1fr) 22.5rem;
  gap: 0.9rem;
  min-height: 0;
}

/* The notice takes its room from the stage, so it's always in view and moves no button. */
.theater { display: flex; flex-direction: column; gap: 0.3rem; }

.lost-stars {
  margin: 0;
  padding: 0.2rem 0.6rem;
  border-radius: 8px;
  background: #6d1730;
  font-size: clamp(0.8rem, 1.4vw, 1rem);
  line-height: 1.25;
  text-align: center;
}

canvas { flex: 1; width: 100%; height: 0; min-height: 0; border-radius: 14px; box-shadow: 0 0 0 1px var(--line); }
.phase-building canvas { cursor: ew-resize; touch-action: pinch-zoom; }
.phase-revealed canvas { cursor: ew-resize; touch-action: pan-y pinch-zoom; }
.show:not(.phase-revealed) .on-joint { cursor: pointer; }

/* The panel beside the stage */

.panel {
  display: flex;
  flex-direction: column;
  gap: 0.7rem;
  padding: 1.1rem 1.1rem 0;
  overflow-y: auto;
  border: 1px solid var(--line);
  border-radius: 14px;
  background: var(--panel);
  font-size: 0.95rem;
}

.panel p, .panel h2, h1 { margin-block: 0; }
.panel h2 { font: 700 1.7rem/1.15 var(--font-heading); outline: none; }

.panel footer {
  display: grid;
  gap: 0.5rem;
  margin-top: auto;
  padding-block: 0.4rem 1.1rem;
  background: var(--panel);
}

.panel .primary { min-height: 2.9rem; font-size: 1.05rem; font-weight: 700; }
.panel .second { padding-inline: 0.6rem; background: var(--line); font-size: 0.85rem; }
.panel .choice { grid-template-columns: 6rem minmax(0, 1fr); }
.choice button { padding-inline: 0.4rem; line-height: 1.15; white-space: normal; }
.muted { color: var(--faint); }

.billing { color: var(--gold); font: italic 1.2rem/1.35 var(--font-heading); }

.count {
  display: flex;
  align-items: center;
  gap: 0.7rem;
  padding-block: 0.7rem;
  border-block: 1px solid var(--line);
  font-size: 1.05rem;
}

.count strong { color: var(--teal); font: 700 2.8rem/1 var(--font-heading); }

.angle-slider label { display: flex; align-items: center; gap: 0.6rem; margin: 0; font-size: 0.85rem; }
.angle-slider input { flex: 1; width: 5rem; height: 1.6rem; margin: 0; }

/* The line keeps its room while it's empty, so that nothing moves as the words come and go. */
#hard-angle { min-height: 1lh; color: #ffb27a; font-size: 0.85rem; line-height: 1.3; }

.joints { display: grid; gap: 0.35rem; }
.joint { display: grid; grid-template-columns: 3rem 1fr; align-items: center; gap: 0.3rem; }
.joint:nth-child(even) { margin-top: 0.45rem; }
.joint > span { width: min-content; font-size: 0.8rem; font-weight: 700; line-height: 1.15; }
.joint > div { display: flex; padding: 3px; border-radius: 10px; background: var(--night); }

.joint button {
  flex: auto;
  justify-content: center;
  min-height: clamp(1.8rem, 4.6vh, 2.4rem);
  padding: 0 0.2rem;
  border-radius: 7px;
  color: var(--faint);
  font-size: 0.85rem;
  text-align: center;
  white-space: nowrap;
}

.joint button:hover { color: var(--cream); }
.joint button[aria-pressed="true"] { background: var(--teal); color: var(--night); }
.joint button:first-child[aria-pressed="true"] { background: var(--line); color: var(--cream); }

.phase-building .panel footer { border-top: 1px solid var(--line); }
.lid { display: grid; }
.tools { display: flex; gap: 0.3rem; }
.tools button { padding-inline: min(0.7rem, 2.5vw); }
.tools > :first-child { flex: 1; background: var(--line); }

.rehearsal { display: flex; align-items: center; justify-content: space-between; }
.coaching { line-height: 1.3; }
.differing { color: var(--teal); font-weight: 700; }
.hint { min-height: 1lh; font-size: min(0.9rem, 4vw); }

.suspense { display: flex; flex-wrap: wrap; align-items: center; gap: 0.7rem 0.3rem; padding-bottom: 0.7rem; }
.suspense button { margin-inline-start: auto; padding-inline: 0.6rem; background: var(--line); font-size: 0.85rem; }

.mistakes { display: grid; gap: 0.35rem; margin: 0; padding: 0; list-style: none; }

.mistakes li {
  display: grid;
  grid-template-columns: auto 1fr auto;
  align-items: center;
  column-gap: 0.6rem;
  margin: 0;
  padding: 0.4rem 0.7rem;
  border-radius: 10px;
  background: var(--night);
  line-height: 1.25;
}

.mistakes .tag {
  grid-row: span 2;
  width: 1.6rem;
  border-radius: 50%;
  color: var(--night);
  font: 700 1rem/1.6rem var(--font-heading);
  text-align: center;
}

.mistakes strong { color: var(--cream); }
.mistakes em { font-size: 0.85rem; font-style: normal; font-weight: 700; }
.mistakes small { grid-column: span 2; color: var(--faint); }

/* The tour */

.total { margin: 0 0.6rem; font: 700 1.05rem var(--font-heading); white-space: nowrap; }
.itinerary { display: grid; grid-template-columns: repeat(8, 1fr); gap: 0.4rem; }

.itinerary button {
  display: flex;
  flex-wrap: wrap;
  align-items: center;
  justify-content: center;
  gap: 0 0.5rem;
  padding: 0.45rem 0.3rem;
  border: 1px dashed var(--line);
  border-radius: 8px;
  color: var(--faint);
  font: 700 0.95rem var(--font-heading);
  white-space: nowrap;
}

.itinerary .packed { border-style: solid; background: var(--panel); color: var(--cream); }
.itinerary button[aria-current="true"] { border: 1px solid var(--gold); background: #6d1730; color: var(--cream); }

.stars, .stars > span { display: inline-flex; color: #8576b0; }
.stars svg { width: 0.85em; height: 0.85em; }
.stars .won svg { color: var(--gold); fill: var(--gold); }

.award { display: grid; justify-items: center; gap: 0.6rem; margin-top: auto; padding-block: 0.5rem; }
.award .stars { gap: 0.4rem; font-size: 4.5rem; }

/* The instructions */

dialog.help { width: 50rem; max-width: calc(100vw - 2rem); background: var(--panel); color: var(--cream); }
.help h2 { color: var(--gold); font: 700 1.7rem var(--font-heading); outline: none; }
.help h3 { color: var(--gold); font: 700 1.2rem var(--font-heading); }
.help p { margin-block: 0.4rem 0.8rem; }
.help ol { display: grid; align-content: start; gap: 0.9rem; padding-inline-start: 1.2rem; }
.help .columns { margin-block: 1rem; }

/* Toasts keep clear of the main button. */
.toasts { --toasts-inset: 4rem 1rem auto auto; }

/* Small windows */

@media (max-width: 52rem), (max-height: 30rem) {
  .show { gap: 0.5rem; padding: 0.5rem; }
  .show > header { gap: 0; }
  .total { display: none; }
  .itinerary { gap: 0.25rem; }
  .itinerary button { flex-direction: column; padding: 0.2rem; font-size: 0.8rem; }
  main { grid-template-columns: minmax(0, 1fr) 21rem; gap: 0.5rem; }
  .panel { gap: 0.4rem; padding: 0.7rem 0.7rem 0; }
  .panel h2 { font-size: 1.3rem; }
  .billing { font-size: 1.05rem; }
  .count { padding-block: 0.3rem; }
  .count strong { font-size: 1.8rem; }
  .joint button { padding: 0; font-size: min(0.85rem, 3.5vw); }
  .panel footer { padding-bottom: 0.7rem; }
}

/* Keeping things in view */

/* The footer stays in view while the rest of the panel scrolls under it, so whatever is scrolled
   into view has to leave it room. While building, that's a row more than the footer's height, so
   that even a half covered button scrolls out when it gets the focus. */
:root {
  --room-for-study-footer: 4.5rem;
  --room-for-build-footer: 9.5rem;
  --room-for-rehearsal-footer: 12rem;
  --room-for-lid-alone: 5rem;
}

.panel footer { position: sticky; bottom: 0; }
.panel { scroll-padding-bottom: var(--footer-room); }

/* This is set on html, since it's the whole page that scrolls on an upright phone. */
html:has(.phase-building) { --footer-room: var(--room-for-build-footer); }
html:has(.phase-building:where(.in-rehearsal)) { --footer-room: var(--room-for-rehearsal-footer); }

/* It takes three things to begin each look at her with the slider in view.
   1. come_into_view, in panels/slider.stet, scrolls to it, since the page may have been anywhere.
   2. In a short window, such as 320 by 480, that would leave it under the footer. In a rehearsal
      --footer-room prevents that, and while she's studied the margin here does.
   3. After a reload from far down a rehearsal, an upright phone's page is pulled back to its foot,
      however it's scrolled. So there the slider also sticks below the stage, by a rule below. */
.phase-studying .angle-slider { scroll-margin-bottom: var(--room-for-study-footer); }

/* With no room for the controls beside it, the stage stays in view while they scroll under it. */

@media (max-width: 52rem) and (orientation: portrait), (max-width: 32rem) {
  /* The padding is a row taller than the stage, so that even a half covered button scrolls out. */
  html { --stage-height: min(95vw, 44svh); scroll-padding-top: calc(var(--stage-height) + 2.5rem); }
  html { scroll-padding-bottom: var(--footer-room); }

  /* Two figures side by side need less height, which leaves more for the controls. */
  html:has(.in-rehearsal) { --stage-height: min(60vw, 44svh); }
  .show { height: auto; min-height: 100dvh; max-height: none; }
  .itinerary { grid-template-columns: repeat(4, 1fr); }
  main { grid-template: auto 1fr / minmax(0, 1fr); }
  .theater { position: sticky; top: 0; z-index: 1; height: var(--stage-height); background: var(--night); }
  .panel { overflow: visible; }

  /* Only words scroll while she's studied, so there's room for the slider to stay with the stage. */
  .phase-studying .angle-slider { position: sticky; top: var(--stage-height); background: var(--panel); }
}

/* With no room for the whole footer, only "Close the lid" stays in view. */

@media (max-height: 22rem), (max-width: 32rem) and (max-height: 30rem) {
  html:has(.phase-building) { --footer-room: var(--room-for-lid-alone); }
  .phase-building .panel footer { display: contents; }
  .panel .lid { position: sticky; bottom: 0; padding-block: 0.25rem; background: var(--panel); }
  .panel .lid .primary { min-height: 2.2rem; }
}

/* Here the verdict's buttons would cover the verdict. */

@media (max-width: 32rem) and (max-height: 30rem) {
  .phase-revealed .panel footer { position: static; }
}
