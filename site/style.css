@import "stet/look";

@palette { color: #b8432c; gray: warm }

:root {
  --font-heading: "Iowan Old Style", "Palatino Linotype", Palatino, Georgia, serif;
  --paper: #fbf5e6;
  --ink: #3a322b;
  --rule: #dccfb2;
}

/* The page */

.book {
  --panel-width: 22rem;
  display: grid;
  grid-template: "header header" auto "stage panel" minmax(0, 1fr) "slices panel" auto / minmax(0, 1fr) var(--panel-width);
  height: 100dvh;
  background: var(--paper);
  color: var(--ink);
}

.book > header {
  grid-area: header;
  display: flex;
  flex-wrap: wrap;
  align-items: center;
  gap: 0.5rem;
  padding: 0.6rem 1.25rem;
  border-bottom: 3px double var(--rule);
}

h1 { margin: 0 auto 0 0; font-size: 1.9rem; font-weight: 700; }

.seed, .seed label { display: flex; flex-direction: row; align-items: center; gap: 0.5rem; white-space: nowrap; }
.seed input { width: 5rem; }
.seed { position: relative; }

.seed .field-error {
  position: absolute;
  top: 100%;
  z-index: 2;
  margin: 0.3rem 0 0;
  padding: 0.3rem 0.5rem;
  border: 1px solid;
  border-radius: 0.5rem;
  background: white;
  white-space: normal;
}

.stage { grid-area: stage; position: relative; background: linear-gradient(#cde8f4, #eef5ee 55%, var(--paper)); }

.frame { height: 100%; container-type: size; }

/* The row of slices */

.peeler {
  grid-area: slices;
  display: flex;
  align-items: center;
  justify-content: center;
  gap: 0.75rem;
  padding: 0.5rem 1rem;
  border-top: 1px solid var(--rule);
}

.peeler > button { flex: none; }
.peeler [role="tablist"] { gap: 0.25rem; min-width: 0; margin: 0; border: 0; box-shadow: none; }

.peeler [role="tab"] {
  display: grid;
  flex: 0 1 auto;
  grid-template-columns: minmax(0, 1fr);
  min-width: 0;
  justify-items: center;
  gap: 0.15rem;
  height: auto;
  padding: 0.35rem 0.25rem;
  border: 2px solid transparent;
  border-radius: 0.6rem;
  font-size: 0.78rem;
}

.peeler [role="tab"][aria-selected="true"] { border-color: var(--primary); background: white; box-shadow: none; }
.peeler .thumbnail { width: 5rem; max-width: 100%; height: auto; }

/* The panel */

.panel {
  grid-area: panel;
  display: flex;
  flex-direction: column;
  gap: 0.9rem;
  min-height: 0;
  padding: 1rem 1.25rem;
  border-left: 1px solid var(--rule);
}

.panel h2 { margin: 0; font: 700 1.7rem/1.2 var(--font-heading); }
.panel h3 { margin: 0 0 0.4rem; font: 700 0.75rem var(--font-sans); letter-spacing: 0.08em; text-transform: uppercase; color: #7a6a55; }
.panel select { flex: none; width: 100%; }

.journeys { display: grid; grid-template-columns: repeat(4, 1fr); column-gap: 0.4rem; }
.journeys h3, .journeys [role="status"] { grid-column: 1 / -1; }

.journeys button {
  flex-direction: column;
  gap: 0.15rem;
  height: auto;
  padding: 0.5rem 0;
  border: 2px solid var(--system);
  background: color-mix(in srgb, var(--system) 12%, white);
  color: color-mix(in srgb, var(--system) 65%, black);
  font-weight: 700;
}

.journeys button[aria-pressed="true"] { background: color-mix(in srgb, var(--system) 80%, black); color: white; }
.journeys svg { width: 1.6rem; height: 1.6rem; }
.steps { display: flex; align-items: center; justify-content: space-between; }

.caption { flex: 1; min-height: 0; margin: 0 -0.3rem; padding: 0 0.3rem; overflow-y: auto; }
.caption header { display: flex; align-items: center; justify-content: space-between; }
.caption section { margin-bottom: 1rem; }
.facts { margin: 0.4rem 0 1rem; font: 1.15rem/1.4 var(--font-heading); }

.chooser { margin: -0.4rem 0 1rem; }
.chooser label { display: flex; flex-direction: row; align-items: center; gap: 0.5rem; white-space: nowrap; }
.chooser select { width: auto; }
.chooser small { display: block; margin-top: 0.3rem; }

.lever { padding: 0.3rem 0; }
.lever button { width: 100%; }

.trouble { margin: 0.3rem 0 0; font: 700 1.15rem/1.3 var(--font-heading); color: #9c2f1a; }

.hints { display: grid; gap: 0.6rem; margin: 0; padding: 0; }
.hints li { display: flex; align-items: center; gap: 0.6rem; margin: 0; }
.hints svg { color: var(--primary); }

.legend { display: grid; grid-template-columns: 1fr 1fr; gap: 0.4rem; margin: 1rem 0 0; padding: 0.9rem 0 0; border-top: 1px solid var(--rule); }
.legend li { display: flex; align-items: center; gap: 0.5rem; margin: 0; line-height: 1.2; }
.legend svg { flex: none; width: 1.9rem; }

.mention {
  display: flex;
  align-items: center;
  gap: 0.5rem;
  width: 100%;
  margin-bottom: 0.3rem;
  padding: 0.4rem 0.6rem;
  border: 1px solid var(--rule);
  border-radius: 0.5rem;
  background: white;
}

.mention:hover { border-color: var(--system); }
.mention .key {
  flex: none;
  width: 1.5rem;
  border-radius: 50%;
  background: color-mix(in srgb, var(--system) 80%, black);
  color: white;
  font: 700 0.8rem/1.5rem var(--font-sans);
  text-align: center;
}

.mention small { margin-left: auto; }
.mention .mark { display: block; width: fit-content; margin-left: auto; padding: 0 0.4rem; border-radius: 0.4rem; background: var(--ink); color: white; font-weight: 700; }

.hunt { display: grid; grid-template-columns: repeat(3, 1fr); column-gap: 0.4rem; padding-top: 0.7rem; border-top: 1px solid var(--rule); }
.hunt h3 { grid-column: 1 / -1; }
.hunt span { display: flex; align-items: center; gap: 0.3rem; padding: 0.15rem 0.4rem; border-radius: 0.5rem; white-space: nowrap; }
.hunt .found { background: #dcefc8; font-weight: 700; }
.sighting { margin-bottom: 1rem; }
.panel .portrait { flex: none; width: 1.9rem; height: auto; }

/* Smaller windows */

@media (max-width: 78rem) {
  .peeler .role { position: absolute; width: 1px; overflow: hidden; clip-path: inset(50%); }
}

@media (max-height: 40rem) {
  .panel { overflow-y: auto; }
  .caption { flex: none; }
  .peeler .thumbnail { width: 2.5rem; }
}

@media (max-width: 56rem) {
  .book { --panel-width: 19rem; }
  .book > header { padding: 0.4rem 0.75rem; }
  h1 { font-size: 1.5rem; }
  .peeler { gap: 0.25rem; padding: 0.3rem 0.4rem; }
  .peeler [role="tablist"] { gap: 0; }
  .peeler [role="tab"] { padding: 0.15rem 0; }
}

@media (max-width: 56rem) and (orientation: portrait) {
  .book { display: block; height: auto; min-height: 100dvh; }
  .panel { border-top: 1px solid var(--rule); border-left: 0; }
}

/* What stays in sight. src/sight.stet does the scrolling, and relies on the scroll margins here. */

:root { --lever-height: 3.4rem; } /* on a touch screen, where it's tallest */

/* Scrolling to the name or to Close brings the button below along, unless a journey needs the room. */
.panel:not(:has(.steps)) header:has(+ .lever) {
  &, button { scroll-margin-bottom: var(--lever-height); }
}

/* Here the whole page scrolls, and the picture stays at its top. */
@media (max-width: 56rem) and (orientation: portrait) {
  .book { --stage-height: min(80vw, 50dvh); }
  .stage { position: sticky; top: 0; z-index: 1; height: var(--stage-height); }

  /* The browser counts what's behind the picture as in sight, unless it's told to leave room. */
  .peeler *, .panel * { scroll-margin-top: var(--stage-height); }
  .lever ~ *, .lever ~ * * { scroll-margin-top: calc(var(--stage-height) + var(--lever-height)); }

  /* A gate's or a switch's button stays in sight under the picture, however far the page is scrolled. */
  .panel, .caption { overflow-y: visible; }
  .lever { position: sticky; top: var(--stage-height); background: var(--paper); }

  /* On a journey the caption starts lower, where this would cover the stop's name. */
  .panel:not(:has(.steps)) .lever { bottom: 0; }
}

/* A complaint about the dam's number floats over other controls, so it goes when the keyboard does. */
.seed:not(:focus-within) .field-error { display: none; }

/* The notice floats in the sky, since the stage is the one thing that never scrolls away. */
.notice {
  position: absolute;
  inset: 0.3rem 0.3rem auto;
  display: flex;
  align-items: center;
  gap: 0.6rem;
  width: fit-content;
  margin-inline: auto;
  padding: 0.2rem 0.2rem 0.2rem 0.7rem;
  border: 2px solid var(--primary);
  border-radius: 0.7rem;
  background: var(--paper);
  font-weight: 700;
  line-height: 1.15;
}

/* Where there's little room the button's words wrap too, so the notice keeps to two lines. */
.notice [role="status"] { flex: 1 0 9.5em; }
.notice button { flex: 0 1 auto; padding-block: 0; font-size: inherit; line-height: inherit; white-space: normal; }

/* The sky is too small for the notice here, so the panel gives up its foot. */
@media (orientation: landscape) and ((max-height: 32rem) or (max-width: 42rem)) {
  .book { --notice-height: 3.4rem; }
  .book:has(.notice) .panel { margin-bottom: calc(var(--notice-height) + 0.6rem); }

  .notice {
    position: fixed;
    inset: auto 0.3rem 0.3rem auto;
    width: calc(var(--panel-width) - 0.6rem);
    min-height: var(--notice-height);
    font-size: 0.875rem;
  }
}

/* A squat upright window has no panel beside the picture, so the picture gives up some height. */
@media (orientation: portrait) and (min-aspect-ratio: 5 / 8) and (max-height: 44rem) {
  .stage:has(.notice) { padding-top: 2rem; }
}

@media (max-width: 22rem) {
  .notice { font-size: 0.875rem; }
}

/* The picture */

/* The camera aims by shares of this element, so it has to be exactly the drawing's shape. */
.cutaway { width: min(100cqw, 100cqh * var(--shape)); height: auto; overflow: visible; user-select: none; }
.frame :has(> .cutaway) { width: fit-content; margin-inline: auto; }
.tappable { cursor: pointer; }

.inked { stroke: var(--ink); stroke-width: 0.8; stroke-linejoin: round; stroke-linecap: round; }
.sky { fill: transparent; stroke: none; }
.concrete { fill: url(#concrete); stroke-width: 2; }
.rock { fill: url(#rock); stroke-width: 1.5; }
.depths { fill: url(#deep); stroke: #2c6b96; }
.slice.peeled { transform: translate(-130px, 90px); opacity: 0; visibility: hidden; pointer-events: none; }
.nameplate { font: italic 700 9px var(--font-heading); text-anchor: middle; fill: var(--ink); stroke: none; }
.off-sign { font: 700 12px var(--font-sans); text-anchor: middle; fill: white; stroke: none; }
.gloom { fill: #0b1630; opacity: 0.6; stroke: none; }
.gloom.thin { opacity: 0.3; }
.gloom ~ .nameplate { fill: white; }
.lamps-out .lamp { fill: #4a4f57; }
.lamps-out .display { visibility: hidden; }
.reach { fill: none; stroke: transparent; stroke-width: 18; stroke-linecap: butt; }

.veil { fill: #0b1f45; opacity: 0.74; stroke: none; pointer-events: none; }
.veil.thin { opacity: 0.5; }
.halo { stroke-width: 16; stroke-opacity: 0.3; }
.beam { stroke-width: 6; }
.beam:has(+ .hollow) { stroke-width: 8; }
.hollow { stroke: #14213a; stroke-width: 4.5; }
.far .halo { stroke-width: 10; stroke-opacity: 0.15; }
.far .beam { stroke-width: 3; }
.far .beam:has(+ .hollow) { stroke-width: 5.5; }
.far .hollow { stroke-width: 3; }
.faint { opacity: 0.3; pointer-events: none; }
.crowded .lit-slice { opacity: 0.45; }
.xray .lattice { stroke: #e8edf2; }
.ring { fill: none; stroke: white; stroke-width: 4; }
.marker circle { fill: white; }
.marker text { font: 700 15px var(--font-sans); text-anchor: middle; fill: var(--ink); stroke: none; }

/* Things that move */

@media (prefers-reduced-motion: no-preference) {
  .slice { transition: transform 0.6s, opacity 0.6s, visibility 0.6s; }
  .flecks { animation: flow 0.9s linear infinite; }
  .whirling { animation: flow 0.45s linear infinite; }
  .turning { animation: turn 5s linear infinite; }
  .blinking { animation: blink 1.4s steps(2, jump-none) infinite; }
  .bobbing { animation: bob 1.8s ease-in-out infinite alternate; }
  .rolling { animation: roll 7s ease-in-out infinite alternate; }
  .riding { animation: ride ease-in-out infinite alternate; }
  .strolling { animation: stroll 9s linear infinite; }
  .leaping { animation: leap 3.2s linear infinite; }

  /* Machines stop where they are. Fish and drips need no power. */
  .stalled :is(.whirling, .turning, .rolling, .riding) { animation-play-state: paused; }
  .lamps-out .blinking { animation: none; }
}

.flecks { stroke-dasharray: 7 11; stroke-linecap: round; }
.whirling { stroke-dasharray: 3 6; stroke-linecap: butt; }
.leaping { transform: translate(0, 5px); }

@keyframes flow { to { stroke-dashoffset: -18; } }
@keyframes turn { to { transform: rotate(360deg); } }
@keyframes blink { to { opacity: 0.2; } }
@keyframes bob { to { transform: translate(3px, 1.5px); } }
@keyframes roll { to { transform: translateX(26px); } }
@keyframes ride { 0%, 10% { transform: none; } 90%, 100% { transform: translateY(var(--drop)); } }

@keyframes stroll {
  0% { transform: translateX(-18px) scaleX(1); }
  48% { transform: translateX(18px) scaleX(1); }
  50% { transform: translateX(18px) scaleX(-1); }
  98% { transform: translateX(-18px) scaleX(-1); }
  100% { transform: translateX(-18px) scaleX(1); }
}

@keyframes leap {
  0% { transform: translate(-6px, 5px) rotate(0deg); opacity: 0; }
  10% { opacity: 1; }
  45% { transform: translate(2px, 5px) rotate(-10deg); }
  52% { transform: translate(11px, -12px) rotate(-50deg); }
  59% { transform: translate(21px, -20px) rotate(0deg); }
  66% { transform: translate(31px, -11px) rotate(35deg); }
  72% { transform: translate(36px, -5px) rotate(0deg); }
  90% { opacity: 1; }
  100% { transform: translate(44px, -5px) rotate(0deg); opacity: 0; }
}
