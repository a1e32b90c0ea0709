@import "stet/look";

@palette { color: #b3362f; gray: warm }

:root {
  --radius: 12px;
  --font-heading: "Iowan Old Style", "Palatino Linotype", Palatino, Georgia, serif;
  --paper: #fff7e6;
  --ink: #3c2214;
  --faded-ink: #77573f;
  --rule: #e8d3ab;
  --gold: #e9a820;
  --pearl: radial-gradient(circle at 35% 35%, #fff 20%, #f79acb);
  --panel-width: clamp(19rem, 50vw, 25rem);
  --gutter: 1rem;
  --door-height: 5.5rem;
}

/* ===== The room ===== */

body { margin: 0; background: #1c0d08 }

/* The oven: a rack in front of a glowing element. */
.game {
  position: relative;
  display: grid;
  grid-template-columns: auto var(--panel-width);
  place-content: center;
  align-items: center;
  gap: calc(2 * var(--gutter));
  box-sizing: border-box;
  min-height: 100dvh;
  padding: var(--gutter) calc(1.5 * var(--gutter));
  background:
    radial-gradient(ellipse at 35% 50%, transparent 30%, #120604e6 95%),
    repeating-linear-gradient(90deg, transparent 0 58px, #1a0a06b3 58px 63px, #ffb46b30 63px 65px),
    radial-gradient(ellipse at 35% 55%, #f0741f, #8d2a10 45%, #2a0f08 85%);
}

/* The dining room: floorboards by candlelight. */
.game:is(.at-table, .at-finale) {
  background:
    radial-gradient(ellipse at 35% 50%, transparent 30%, #06110de6 95%),
    repeating-linear-gradient(0deg, transparent 0 86px, #0003 86px 88px),
    radial-gradient(ellipse at 35% 50%, #4c8160, #1f4634 55%, #0f261c);
}

/* ===== The cake ===== */

.stage {
  position: relative;
  container-type: inline-size;
  width: min(100dvh - 2 * var(--gutter), 100vw - var(--panel-width) - 5 * var(--gutter));
}

.stage canvas {
  position: relative;
  display: block;
  width: 100%;
  height: auto;
  border-radius: 50%;
  outline: none;
  user-select: none;
  -webkit-tap-highlight-color: transparent;
}

/* The shadow is on its own element, so that it isn't painted again with every frame. */
.stage::before {
  content: "";
  position: absolute;
  inset: 3%;
  border-radius: 50%;
  box-shadow: 0 1rem 3rem 0.5rem #0009;
}

:is(.at-table, .at-finale) .stage::before { inset: 7% }
.at-oven canvas { touch-action: none; cursor: crosshair }

.game .sound {
  position: absolute;
  inset: var(--gutter) auto auto var(--gutter);
  border-radius: 50%;
  background: #0006;
  color: var(--paper);
}

.paused canvas { filter: saturate(0.6) brightness(0.9) }

/* It's in the corner that the round cake leaves, or farther out if that's too small. */
.paused-sign {
  position: absolute;
  inset: auto auto 0 min(0px, 50% - 7.5rem);
  margin: 0;
  color: var(--paper);
  font: italic 700 clamp(1rem, 5cqw, 2rem) / 1 var(--font-heading);
}

/* ===== The sidebar, with its panel ===== */

.sidebar {
  position: relative;
  display: flex;
  flex-direction: column;
  max-height: calc(100dvh - 2 * var(--gutter));
}

/* The panel is a recipe card. */
.panel {
  position: relative;
  display: flex;
  flex-direction: column;
  gap: 0.9rem;
  padding: 1.6rem;
  border-radius: 1.1rem;
  outline: 1px solid var(--rule);
  outline-offset: -0.5rem;
  background: var(--paper);
  color: var(--ink);
  box-shadow: 0 1rem 3rem #0008;
  overflow-y: auto;
}

.panel > * { flex: none }
.panel :is(h1, h2, p, ul, ol, dl) { margin: 0 }
.panel hgroup p { color: var(--faded-ink) }
.panel h1 { font-size: 1.55rem; line-height: 1.1 }
.panel button:not(.primary, .plain, .link) { background: #f3e3c0; color: var(--ink) }
.panel button:not(.primary, .plain, .link):hover:enabled { background: #ecd6a6 }
.panel button.big { min-height: 3rem; font-size: 1.1rem }

/* Word of a failed save. */
.unsaved {
  width: fit-content;
  margin: 0 auto 0.15rem;
  padding-inline: 0.5em;
  border-radius: 0.5lh;
  background: #1c0d08;
  color: #ffd83a;
  font-size: 0.8rem;
  line-height: 1.1;
  text-align: center;
}

/* A bake has no room to spare, so word of a failed save uses the door between visitors. */
.at-oven .unsaved { position: absolute; inset: calc(var(--door-height) / 2 - 0.5lh) 0 auto }
.sidebar:has(.visitor) .unsaved { display: none }

/* ===== Parts that several screens share ===== */

.face {
  flex: none;
  width: 3.2rem;
  height: 3.2rem;
  overflow: visible;
  stroke-linecap: round;
  stroke-linejoin: round;
}

.crown { fill: #ffcf33; stroke: #7a4a00; stroke-width: 3.5; stroke-linejoin: round }
.star { width: 0.95rem; fill: #eadcbd; stroke-linejoin: round }
.star.won { fill: #ffc72b; stroke: #a86a00; stroke-width: 1.2 }

/* The kitchen's heading. The eve and the finale are at-kitchen too. */
.at-kitchen hgroup { text-align: center }
.at-kitchen h1 { margin-bottom: 0.5rem; font-size: 2.1rem; color: var(--primary-text) }
.at-kitchen h1 small { font-size: 0.6em; font-style: italic; font-weight: 400; color: inherit }

/* A heading beside a face. A bake's longest name and night each fit on a line by its buttons. */
.favorite { display: flex; align-items: center; gap: 0.4rem }
.favorite hgroup { flex: 1; container-type: inline-size }
.panel .favorite h1 { font-size: min(1.35rem, 11.8cqw) }
.favorite p { font-size: min(0.85rem, 7.6cqw) }

/* Buttons with a face on each, of which one is chosen. */
.tiles { display: grid; gap: 0.4rem }

.tiles button {
  display: grid;
  justify-items: center;
  gap: 0.15rem;
  padding: 0.5rem 0.1rem 0.35rem;
  border: 2px solid transparent;
  border-radius: var(--radius);
  font-size: 0.85rem;
  font-weight: 600;
  text-align: center;
}

.tiles button:hover { background: #fbeccb }
.tiles button[aria-pressed="true"] { border-color: var(--gold); background: #fff }

/* All eight guests, in two rows. */
.family { display: grid; grid-template-columns: repeat(4, 1fr); gap: 0.4rem 0; padding: 0 }

/* Small faces in one row. */
.line { display: flex; align-items: center; gap: 0.2rem }
.line .face { display: block; width: 2.05rem; height: 2.05rem; border-radius: 50% }
.line .chosen .face { margin-inline: 3px; box-shadow: 0 0 0 3px var(--gold) }

/* Which slice is the favorite's, in the oven and after a loss. */
.answer {
  display: grid;
  place-content: center;
  justify-items: center;
  min-height: 3.8rem;
  text-align: center;
}

.answer strong { font: 700 1.15rem/1.3 var(--font-heading) }
.answer small { color: var(--faded-ink); font-size: 0.85rem; text-wrap: balance }

.standing { font: italic 1rem/1.2 var(--font-heading); text-align: center }
.caution { color: var(--primary-text); font-weight: 600; text-align: center }

/* The row of buttons that leads on from a screen. */
.choices { display: flex; gap: 0.5rem }
.choices button { flex: 1; min-height: 3rem }

/* ===== The kitchen ===== */

.recipes { grid-template-columns: repeat(3, 1fr) }
.recipes .star { display: inline-block }

.story {
  display: grid;
  place-content: center;
  min-height: 2lh;
  font: italic 1.05rem/1.3 var(--font-heading);
  text-align: center;
  text-wrap: balance;
}

.panel .holiday {
  display: grid;
  grid-template-columns: auto 1fr;
  align-items: center;
  gap: 0 0.7rem;
  padding: 0.4rem 0.8rem;
  border: 2px solid var(--gold);
  border-radius: var(--radius);
  background: #1f4634;
  color: var(--paper);
  line-height: 1.2;
}

.panel .holiday:hover { background: #2c5c45 }
.holiday svg { grid-row: span 2; width: 2.3rem }
.holiday b { font: 700 1.1rem/1.2 var(--font-heading) }
.holiday small { color: inherit; font-size: 0.8rem }
.holiday .best { color: #ffd83a; white-space: nowrap }

.how-to {
  display: grid;
  gap: 0.5rem;
  padding: 0.2rem 0 0;
  font-size: 0.86rem;
  line-height: 1.35;
  list-style: none;
}

.how-to li { display: flex; align-items: center; gap: 0.7rem }

.how-to li::before {
  content: "";
  flex: none;
  box-sizing: border-box;
  width: 1.5rem;
  height: 1.5rem;
  border: 1.5px solid;
  border-radius: 50%;
}

.how-to .bean::before {
  border-color: #27501f;
  background: radial-gradient(circle at 40% 30%, #b5e06c, #4f9a36);
  transform: rotate(25deg) scaleX(0.72);
}

.how-to .outline::before { border: 2px solid #7a4fc499; transform: rotate(25deg) scaleX(0.72) }
.how-to .bubble::before { border-color: #4f9fc4; background: radial-gradient(#fff 30%, #a5dcf5) }
.how-to .pearl::before { border-color: #b4437f; background: var(--pearl); scale: 0.75 }

.how-to .crust::before {
  border-color: #94481a;
  background: radial-gradient(#ffeebb 35%, #c98438 42%);
}

/* ===== A night's eve ===== */

.family button { align-content: start; padding-inline: 0; letter-spacing: -0.02em }
.family button:disabled { background: none; color: var(--faded-ink); opacity: 1 }
.family button:disabled .face > :not(.crown) { filter: saturate(0.35) brightness(1.1) }

.fine-print { color: var(--faded-ink); font-size: 0.86rem; line-height: 1.35 }

.skewer { display: flex; align-items: center; gap: 0.7rem; font-size: 0.86rem; line-height: 1.25 }

.skewer::before {
  content: "";
  flex: none;
  box-sizing: border-box;
  width: 1.8rem;
  height: 1.8rem;
  border: 3px solid #c4161c;
  border-radius: 50%;
  background: #e0262659;
}

/* ===== The oven ===== */

.timer { display: flex; align-items: center; gap: 0.7rem; font-variant-numeric: tabular-nums }
.timer progress { flex: 1 }
.timer span { min-width: 2.3rem; text-align: end }
.pearls { display: flex; gap: 3px }

.pearls i {
  box-sizing: border-box;
  width: 0.95rem;
  height: 0.95rem;
  border: 1px dashed #c9a47c;
  border-radius: 50%;
}

.pearls .gathered { border: 1px solid #b4437f; background: var(--pearl) }
.whereabouts { text-align: center }

.glimpses { display: grid; gap: 0.5rem; padding: 0; list-style: none }

.glimpses li {
  display: flex;
  align-items: center;
  gap: 0.2rem 0.7rem;
  box-sizing: border-box;
  min-height: 4.2rem;
  padding: 0.4rem 0.7rem;
  border: 1px solid var(--rule);
  border-radius: var(--radius);
  font-size: 0.98rem;
}

.glimpses li:first-child { flex-direction: column; justify-content: center; min-height: 5.2rem }
.glimpses .unseen { justify-content: center; border-style: dashed; color: var(--faded-ink) }
.glimpses .seen { background: #fff; animation: glimpse 1.6s }
@keyframes glimpse { from { background: #ffe07a } }

.dial { flex: none; width: 3.3rem }
.dial circle { fill: #e8ab4e }
.dial .cut { stroke: #fff; stroke-width: 1.2 }
.dial .arrow { fill: none; stroke: var(--primary); stroke-width: 3; stroke-linecap: round }
.dial .head { fill: var(--primary) }

/* Room is kept for a visitor above the panel, so that they cover nothing and move nothing. */
.door { position: relative; z-index: 1; display: grid; flex: none; min-height: var(--door-height) }

.visitor {
  display: flex;
  align-items: center;
  justify-content: end;
  gap: 0.4rem;
  padding-block: 1px;
  animation: visit 0.35s ease-out;
}

.visitor .face {
  box-sizing: border-box;
  width: calc(0.9 * var(--door-height));
  height: auto;
  border: 2px solid var(--paper);
  border-radius: 50%;
}

.visitor q {
  padding: calc(0.16 * var(--door-height) - 0.1rem) 0.8em;
  border-radius: 1em 0.2em 1em 1em;
  background: var(--paper);
  color: var(--ink);
  font: italic 700 clamp(0.8rem, 0.3 * var(--door-height), 1.25rem) / 1.2 var(--font-heading);
  box-shadow: 0 0.2rem 0.8rem #0007;
}

@keyframes visit { from { opacity: 0; scale: 0.8 } }

/* ===== The dining room ===== */

.servings { display: grid; gap: 2px; padding: 0; list-style: none }

.servings li {
  display: flex;
  align-items: center;
  gap: 0.45rem;
  padding: 0.15rem 0.6rem;
  border-radius: 0.6rem;
}

.servings .face { width: 1.9rem; height: 1.9rem; border-radius: 50% }
.servings .chosen { font-weight: 700 }
.servings .chosen .face { box-shadow: 0 0 0 2px var(--gold) }
.servings .lucky { background: #ffe79c }
.servings .guest { flex: 1 }
.servings .slice { width: 4.2rem }
.servings .find { width: 4.6rem; color: var(--faded-ink); font-weight: 400; text-align: end }
.servings .lucky .find { color: #2c6a1c; font-weight: 700; white-space: nowrap }
.emblem { width: 1.05rem; fill: currentColor }

.stars {
  display: grid;
  grid-template-columns: repeat(3, 1fr);
  gap: 0.8rem;
  padding: 0;
  list-style: none;
}

.stars li {
  display: grid;
  justify-items: center;
  color: var(--faded-ink);
  font-size: 0.85rem;
  line-height: 1.2;
  text-align: center;
}

.stars li.won { color: var(--ink); font-weight: 600 }
.stars .star { width: 2.6rem; margin-bottom: 0.2rem }
.stars .star.won { animation: shine 0.6s ease-out }
@keyframes shine { from { scale: 0; rotate: -120deg } }

.at-table .line { justify-content: center; padding-top: 0.2rem }
.at-table .waiting { filter: grayscale(1); opacity: 0.45 }

/* ===== The holiday's end ===== */

.at-finale hgroup { outline: none }

.family li {
  display: grid;
  align-content: start;
  justify-items: center;
  padding-top: 0.3rem;
  font-size: 0.8rem;
  line-height: 1.2;
  letter-spacing: -0.02em;
  text-align: center;
}

.family small { color: var(--faded-ink); font-size: inherit }

.total {
  display: flex;
  align-items: center;
  justify-content: center;
  gap: 0.4rem;
  font: 700 1.4rem/1.2 var(--font-heading);
}

.total .star { width: 1.4em }

/* ===== Smaller windows ===== */

/*
 * Two queries place the cake and the panel, and three close the panel up. The heights that they
 * quote were measured with a Pandoro, a touch screen and a font size of 16px. If you move a limit,
 * have src/support/measuring_windows.tests try a window just past it, where room is tightest.
 */

/* The margins give way where they'd leave the cake 380px across or less. */
@media (max-width: 860px), (max-height: 400px) {
  :root { --gutter: 0.25rem }
}

/* The panel goes under the cake. At 560px, the narrowest panel leaves the cake 236px beside it. */
@media (orientation: portrait), (width < 560px) {
  .game {
    grid-template-columns: minmax(0, 40rem);
    align-content: start;
    gap: 0.3rem;
    padding: 0.4rem;
  }

  .sidebar { max-height: none }

  /* On a phone a bake's sidebar takes 20rem. A night's takes more, for the pause's warning. */
  .stage {
    --sidebar-height: 20rem;
    width: min(100%, 50dvh, max(42dvh, 100dvh - var(--sidebar-height)));
    margin: auto;
  }

  .on-holiday .stage { --sidebar-height: 21.75rem }
  .at-kitchen .stage { width: min(100%, 36dvh) }

  /* In the oven only the panel scrolls, so the cake and a visitor are always in sight. */
  .game.at-oven {
    grid-template-rows: auto minmax(0, 1fr);
    align-items: stretch;
    gap: 0;
    height: 100dvh;
    padding-block: 0.2rem;
  }
}

/*
 * Every screen closes up first. At full size a bake's sidebar is about 700px high, so it needs
 * 740px with its margins, or 1400px under the cake. Up to 700px wide, the panel is too narrow.
 */
@media (orientation: portrait) and (max-height: 1400px), (max-width: 700px), (max-height: 740px) {
  :root { --door-height: 3.4rem }
  .panel { gap: 0.45rem; padding: 0.9rem 1rem; outline-offset: -0.3rem }
  .panel h1 { font-size: 1.25rem }
  .at-kitchen .panel h1 { margin-bottom: 0.2rem; font-size: 1.7rem }
  .face { width: 2.4rem; height: 2.4rem }
  .glimpses { gap: 0.25rem }
  .glimpses li { min-height: 2.6rem; padding: 0.1rem 0.6rem; font-size: 0.86rem; line-height: 1.2 }
  .glimpses li:first-child { min-height: 3.7rem }
  .line .face, .servings .face { width: 1.7rem; height: 1.7rem }
  .dial { width: 2.2rem }
  .answer { min-height: 3rem }
  .answer strong { font-size: 1rem }

  /* The list of guests is what runs on, below the result and the buttons. */
  .servings { order: 1 }
}

/*
 * In some of those windows the oven closes up further, since a finger that's steering can't scroll.
 * The step above leaves its sidebar about 520px high, which needs 568px, or 1000px under the cake.
 */
@media (orientation: portrait) and (max-height: 1000px), (max-height: 568px) {
  :root { --door-height: 2.25rem }

  .at-oven .panel {
    gap: 0.15rem;
    padding: 0.3rem 0.6rem;
    outline: none;
    font-size: 0.8rem;
    line-height: 1.15;
  }

  .at-oven .panel h1 { font-size: 1.05rem }
  .at-oven hgroup p { margin: 0; font-size: inherit }
  .at-oven .favorite { min-height: 2.25rem }
  .at-oven .favorite .face { width: 2.1rem; height: 2.1rem }
  .at-oven .panel button:not(.link) { min-height: 2.25rem; padding-block: 0; font-size: 0.95rem }
  .glimpses { gap: 0.125rem }
  .glimpses li { min-height: 2rem; padding: 0 0.5rem; font-size: inherit; line-height: inherit }
  .glimpses li:first-child { gap: 0.1rem; min-height: 2.9rem }
  .line .face { width: 1.5rem; height: 1.5rem }
  .dial { width: 1.85rem }
  .at-oven .answer { min-height: 2.9rem }
  .at-oven .answer strong { font-size: 0.95rem; line-height: 1.1 }
  .at-oven .answer small { font-size: inherit; line-height: inherit }
}

/*
 * And in some the kitchen does. The first step leaves it about 490px down to the holiday's button,
 * which fits under the cake's 36dvh from 790px. Beside the cake, it closes up from 700px.
 */
@media (max-height: 700px), (orientation: portrait) and (max-height: 789px) {
  .at-kitchen .panel { gap: 0.2rem; padding-block: 0.5rem }
  .at-kitchen .panel h1 { font-size: 1.4rem }
  .at-kitchen hgroup p, .story { font-size: 0.86rem; line-height: 1.2 }
  .at-kitchen .panel button.big { min-height: 2.5rem }
  .tiles { gap: 0 }
  .tiles button { gap: 0; padding-block: 0.15rem; font-size: 0.8rem; line-height: 1.2 }
  .tiles .face { width: 2rem; height: 2rem }
  .how-to { padding-top: 0.5rem }
  .panel .holiday { column-gap: 0.5rem; padding: 0.1rem 0.5rem }
  .holiday svg { width: 1.7rem }
  .holiday b { font-size: 1rem }
  .holiday small { font-size: 0.75rem }
  .standing, .skewer { font-size: 0.82rem; line-height: 1.15 }
  .at-eve .choices button { min-height: 2.5rem }

  /* On a phone that's on its side, word of a failed save takes its room from the cake's story. */
  @media (max-height: 400px) {
    .unsaved ~ .panel .story { display: none }
  }
}
