@import "stet/look";

@palette { color: #b3362f; gray: warm }

:root {
  --radius: 12px;
  --font-heading: "Iowan Old Style", "Palatino Linotype", Palatino, Georgia, serif;
  --paper: #fff7e6;
  --ink: #3c2214;
  --faded-ink: #77573f;
  --rule: #e8d3ab;
  --gold: #e9a820;
  --panel-width: 25rem;
}

body { margin: 0; background: #1c0d08 }

/* The oven: a rack in front of a glowing element. */
.game {
  display: grid;
  grid-template-columns: auto var(--panel-width);
  place-content: center;
  align-items: center;
  gap: 2rem;
  box-sizing: border-box;
  min-height: 100dvh;
  padding: 1rem 1.5rem;
  background:
    radial-gradient(ellipse at 35% 50%, transparent 30%, #120604e6 95%),
    repeating-linear-gradient(90deg, transparent 0 58px, #1a0a06b3 58px 63px, #ffb46b30 63px 65px),
    radial-gradient(ellipse at 35% 55%, #f0741f, #8d2a10 45%, #2a0f08 85%);
}

.stage {
  position: relative;
  width: min(100dvh - 2rem, 100vw - var(--panel-width) - 5rem);
}

.stage canvas {
  display: block;
  width: 100%;
  height: auto;
  border-radius: 50%;
  outline: none;
  user-select: none;
  -webkit-tap-highlight-color: transparent;
}

/* The shadow is on its own element, so that it isn't painted again with every frame. */
.stage::before {
  content: "";
  position: absolute;
  inset: 3%;
  border-radius: 50%;
  box-shadow: 0 1rem 3rem 0.5rem #0009;
}

.stage canvas { position: relative }
.at-oven canvas { touch-action: none; cursor: crosshair }

.pause-bar {
  position: absolute;
  inset: auto 0 12%;
  display: flex;
  flex-wrap: wrap;
  align-items: center;
  justify-content: center;
  gap: 0.6rem;
  width: fit-content;
  margin: auto;
  padding: 0.6rem 0.9rem;
  border-radius: 1rem;
  background: var(--paper);
  color: var(--ink);
  box-shadow: 0 0.4rem 1.5rem #0008;
}

/* The panel is a recipe card. */
.panel {
  display: flex;
  flex-direction: column;
  gap: 0.9rem;
  padding: 1.6rem;
  border-radius: 1.1rem;
  outline: 1px solid var(--rule);
  outline-offset: -0.5rem;
  background: var(--paper);
  color: var(--ink);
  box-shadow: 0 1rem 3rem #0008;
}

.panel :is(h1, h2, p, ul, ol, dl) { margin: 0 }
.panel hgroup p { color: var(--faded-ink) }
.panel h1 { font-size: 1.55rem; line-height: 1.1 }
.face { flex: none; width: 3.2rem; height: 3.2rem; stroke-linecap: round; stroke-linejoin: round }
.panel button.big { min-height: 3rem; font-size: 1.1rem }

.at-kitchen hgroup { text-align: center }
.at-kitchen h1 { margin-bottom: 0.5rem; font-size: 2.1rem; color: var(--primary-text) }
.at-kitchen h1 small { font-size: 0.6em; font-style: italic; font-weight: 400; color: inherit }

.recipes { display: grid; grid-template-columns: repeat(3, 1fr); gap: 0.4rem }

.recipes button {
  display: grid;
  justify-items: center;
  gap: 0.15rem;
  padding: 0.5rem 0.1rem 0.35rem;
  border: 2px solid transparent;
  border-radius: var(--radius);
  font-size: 0.85rem;
  font-weight: 600;
}

.recipes button:hover { background: #fbeccb }
.recipes button[aria-pressed="true"] { border-color: var(--gold); background: #fff }

.story {
  display: grid;
  place-content: center;
  min-height: 2lh;
  font: italic 1.05rem/1.3 var(--font-heading);
  text-align: center;
  text-wrap: balance;
}

.favorite { display: flex; align-items: center; gap: 0.8rem }
.favorite hgroup { flex: 1 }
.timer { display: flex; align-items: center; gap: 0.7rem; font-variant-numeric: tabular-nums }
.timer progress { flex: 1 }
.timer span { min-width: 2.3rem; text-align: end }
.whereabouts { text-align: center }

@media (orientation: portrait) {
  .game { grid-template-columns: minmax(0, 36rem); align-content: start; gap: 0.4rem; padding: 0.4rem }
  .stage { width: min(100%, 55dvh); margin: auto }
  .panel { gap: 0.55rem; padding: 1rem }
}
