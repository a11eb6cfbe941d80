@import "stet/look";

@palette { color: #ffb84d; gray: cool }

/* The controls and symbols that forced colors repaint are styled in this layer. A rule outside a
   layer always wins, so the ones for forced colors needn't outweigh each state of a control. */
@layer night;

:root {
  --radius: 12px;
  --font-heading: "Iowan Old Style", "Palatino Linotype", Palatino, Georgia, serif;
  --lamplight: #ffd596;
  --match: #8fe3b4;
  --doubt: #d9e6ff;
  --ink: #141934;
  --panel: #161b3a;
  --panel-edge: rgb(170 185 255 / 0.16);
}

/* The camp is always at night, so the look's grays give way to blues. */
.camp {
  --muted: #262c56;
  --secondary: #2c3362;
  --accent: #343c72;
  --background: #141934;
  --popover: #191f42;
  --muted-foreground: #aab1d8;
}

body {
  background:
    url(/pines.svg) bottom repeat-x,
    url(/stars.svg),
    #0e132f linear-gradient(#0a0e28, #1b2150 55%, #3a3168);
}

canvas {
  display: block;
  width: 100%;
  user-select: none;
  -webkit-tap-highlight-color: transparent;
}

/* The page */

.camp {
  display: grid;
  align-content: center;
  gap: var(--camp-gap);
  max-width: var(--camp-width);
  min-height: 100dvh;
  margin: auto;
  padding: var(--camp-padding);
  background: none;
}

.camp > header {
  display: flex;
  flex-wrap: wrap;
  align-items: center;
  gap: var(--header-gap);
}

h1 {
  margin: 0 auto 0 0;
  color: var(--lamplight);
  font-size: var(--title-size);
  font-weight: 600;
  text-shadow: 0 0 24px rgb(255 170 70 / 0.45);
}

.extras { display: flex; align-items: center; gap: 4px }

@layer night {
  .extras [aria-pressed]:not(:hover) { background: none }
}

.clues-switch {
  display: flex;
  align-items: center;
  gap: 7px;
  align-self: stretch;
  margin-inline-end: 4px;
  cursor: pointer;
}

/* The switch's word goes under it, so that the header needs no extra row. */
@media (width <= 1140px) {
  .clues-switch { flex-direction: column-reverse; justify-content: center; gap: 2px; font-size: 0.75rem; line-height: 1 }
}

@layer night {
  .symbol {
    flex: none;
    fill: none;
    stroke: currentColor;
    stroke-width: 2.8;
    stroke-linecap: round;
    stroke-linejoin: round;
  }
}

.progress { display: flex; gap: 14px; margin: 0; font-weight: 600 }
.progress span { display: flex; align-items: center; gap: 5px }
.progress svg { color: #ffc94d; fill: currentColor }
.segmented small { font-weight: 400; opacity: 0.8 }

main {
  display: grid;
  grid-template-columns: var(--main-columns);
  align-items: start;
  justify-content: center;
  gap: var(--main-gap);
}

/* The tent */

.tent {
  display: grid;
  gap: 10px;
}

/* The glow that the tent throws into the night. */
.stage::before {
  content: "";
  position: absolute;
  inset: 12% 4% 2%;
  z-index: -1;
  border-radius: 30% 30% 0 0;
  box-shadow: 0 0 90px 30px rgb(255 160 60 / 0.26);
}

.stage {
  position: relative;
  container-type: inline-size;
}

.scene { cursor: crosshair; touch-action: pan-y; user-select: none }
.rubbable #tent { touch-action: none }

/* These follow what pictures/cloth.stet draws. */
.floor { position: absolute; inset: calc(100% * 472 / 650) 0 0 }

.curtain {
  position: absolute;
  inset: 11.4% auto 27.3% 0;
  width: 16%;
  clip-path: polygon(0 0, 99% 0, 90% 23%, 75% 43%, 55% 60%, 29% 75%, 45% 90%, 50% 100%, 0 100%);
}

.curtain.right { right: 0; left: auto; scale: -1 1 }

.invitation {
  position: absolute;
  inset: 29% 19% auto;
  color: #fff4dc;
  font-size: max(3cqw, 0.85rem);
  text-align: center;
}

.invitation p { text-wrap: balance }

.invitation .large {
  margin-bottom: 0.6em;
  font: 600 5.6cqw/1.15 var(--font-heading);
}

@layer night {
  .hook {
    position: absolute;
    display: grid;
    place-items: center;
    width: max(5.2cqw, 30px);
    min-height: 0;
    aspect-ratio: 1;
    padding: 0;
    border: 2px solid #d9a566;
    border-radius: 50%;
    background: #2a1a24;
    color: var(--lamplight);
    font-size: max(2.4cqw, 0.8rem);
    font-weight: 700;
    line-height: 1;
    translate: -50% -35%;
    transition: filter 120ms;
  }

  /* It mustn't grow, or it would crowd its neighbor. */
  .hook:hover { filter: brightness(1.35) }
  .hook.seen { background: #d9a566; color: #2a1a24 }
  .hook[aria-pressed="true"] { border-color: #fff; background: #fff0c8 }
}

/* A forecast is no wider than its button, and hangs less far below it than the gap to the next. */
.forecast {
  position: absolute;
  bottom: -5px;
  display: flex;
  align-items: center;
  height: 1.2em;
  padding-inline: 0.1em 0.3em;
  border-radius: 0.35em;
  background: var(--doubt);
  color: var(--ink);
  font-size: max(1.9cqw, 11px);
}

.forecast .symbol { width: 1em; height: 1em; margin-inline: -0.05em }
.hook:has(.forecast) { padding-bottom: 0.6em }

.album { display: flex; justify-content: center; gap: min(10px, 1.6vw) }

.album > * {
  position: relative;
  flex: 0 1 var(--card-width);
  min-width: 0;
  aspect-ratio: 1;
  padding: 0;
  border-radius: 10px;
}

.album .frame { border: 2px dashed rgb(255 213 150 / 0.35) }
.album canvas { border-radius: inherit }
.album [aria-pressed="true"] { box-shadow: 0 0 0 2px #1b2150, 0 0 0 4px #fff }

.tag {
  position: absolute;
  inset: auto -5px -5px auto;
  display: flex;
  align-items: center;
  padding: var(--tag-padding);
  border-radius: 9px;
  background: #b8352a;
  color: #fff;
  font-size: var(--tag-size);
  font-weight: 700;
}

.tag.matched { background: var(--match); color: #0c2b1c }

/* The workbench */

.bench {
  display: grid;
  grid-template-columns: minmax(0, 1fr);
  row-gap: var(--bench-gap);
  padding: var(--bench-padding);
  border: 1px solid var(--panel-edge);
  border-radius: 20px;
  background: var(--panel);
}

.tally {
  display: grid;
  grid-auto-columns: minmax(max-content, 1fr);
  grid-auto-flow: column;
  margin: 0;
  text-align: center;
}

.tally div + div { border-inline-start: 1px solid var(--panel-edge) }
.tally dt { color: var(--muted-foreground); font-size: var(--tally-label-size) }
.tally dd { margin: 0; font: 600 var(--tally-figure-size) var(--font-heading) }
.tally small { color: var(--muted-foreground); font: 0.85rem var(--font-sans) }
.tally .even dd { color: var(--match) }

.proved { display: grid; place-content: center; gap: 2px }
.tally .proved dd { display: flex; align-items: center; gap: 5px; font: 0.85rem/1.2 var(--font-sans) }
.proved .symbol { width: 15px }

/* The legend in the instructions has the same tiles. */
:is(.proved dd, .marks li) > .symbol { border-radius: 25%; background: var(--match); color: var(--ink) }
:is(.proved dd, .marks li) > [data-mark="in_doubt"] { background: var(--doubt) }

#model {
  max-width: max(340px, (100dvh - 470px) * 1.53);
  margin: auto;
  background: radial-gradient(closest-side, rgb(255 200 120 / 0.13), transparent);
  cursor: grab;
  touch-action: none;
}

.tools, .actions { display: flex; flex-wrap: wrap; align-items: center; gap: 2px }
.actions { gap: var(--actions-gap) }
.tools button:disabled { opacity: 0.45 }
.end { margin-inline-start: auto }

.layers {
  display: flex;
  flex-wrap: wrap;
  justify-content: center;
  gap: 8px 11px;
  text-align: center;
}

.layers small { color: var(--muted-foreground); font-size: 0.75rem }

.plan {
  display: grid;
  grid-template: repeat(var(--side), 1fr) / repeat(var(--side), 1fr);
  gap: 2px;
  width: var(--plan-width);
  aspect-ratio: 1;
  rotate: calc(var(--turns) * 90deg);
  transition: rotate 650ms;
}

@layer night {
  .plan button {
    position: relative;
    min-width: 0;
    min-height: 0;
    padding: 0;
    border-radius: 3px;
    background: rgb(170 185 255 / 0.11);
  }

  .plan button[aria-pressed="true"] { background: hsl(var(--hue) 58% 60%) }
  .plan button.picked-out { box-shadow: inset 0 0 0 2px #fff }
  .plan button.picked-out:has(.symbol) { box-shadow: 0 0 0 2px #fff, inset 0 0 0 1px var(--ink) }
  .dimmed button:not(.picked-out) { opacity: 0.35 }

  /* A mark stays upright as its plan turns. */
  .plan .symbol {
    position: absolute;
    inset: 0;
    width: 100%;
    height: 100%;
    border-radius: inherit;
    rotate: calc(var(--turns) * -90deg);
    pointer-events: none;
  }

  .plan [data-mark="ruled_out"] { color: #8890c0; stroke-width: 1.6 }
  .plan [data-mark="sure"] { color: var(--match) }
  .plan [data-mark="in_doubt"] { color: var(--doubt) }
  .plan [aria-pressed="true"] .symbol { color: var(--ink) }
  .plan [aria-pressed="true"] [data-mark="ruled_out"] { color: #fff }
  .plan [aria-pressed="true"]:has([data-mark="ruled_out"]) { background: hsl(var(--hue) 34% 43%) }
  .plan [aria-pressed="true"]:has([data-mark="in_doubt"]) { background: hsl(var(--hue) 80% 86%) }
}

/* If the plans don't fit, they scroll out from behind the coach. */
.coach {
  position: sticky;
  bottom: 0;
  display: grid;
  gap: var(--coach-gap);
  margin-block: -6px;
  padding-block: 6px;
  background: var(--panel);
}

/* The keyboard's focus is scrolled clear of the coach, unless it's in there. */
html:has(:focus-visible):not(:has(.coach :focus)) { scroll-padding-bottom: var(--coach-clearance, 10rem) }

.advice {
  display: grid;
  align-items: center;
  min-height: var(--advice-height);
  margin: 0;
  padding: var(--advice-padding);
  border-radius: var(--radius);
  background: rgb(170 185 255 / 0.09);
  font-size: var(--advice-size);
  line-height: var(--advice-line-height, inherit);
}

.advice.news { background: rgb(255 184 77 / 0.18); color: #ffe9c4 }

/* The instructions */

.help { max-width: min(34rem, 100vw - 24px) }
.help h2 { outline: none; color: var(--lamplight); font: 600 1.6rem var(--font-heading) }
.help ol { display: grid; gap: 10px; padding-inline-start: 1.3em }
.help strong { color: var(--lamplight) }

.legend { display: grid; gap: 6px; margin-top: 8px; padding: 0 }
.legend li { display: flex; align-items: center; gap: 10px }
.legend i { flex: none; width: 24px; height: 24px; border: 3px solid #ffe2a2; border-radius: 6px }
.legend .matched { background: #33203f }
.legend .spill { background: repeating-linear-gradient(135deg, #f79c80 0 4px, #e4553f 4px 6px) }
.legend .gap { background: #3f7fe0 }

.help h3 { margin: 0; color: var(--lamplight); font: 600 1.2rem var(--font-heading) }
.marks { margin: 0 0 14px }
.marks li > :first-child { flex: none; width: 30px }
.marks li > [data-mark="ruled_out"].symbol { background: #3d4470; color: #fff; stroke-width: 1.6 }
.marks .forecast { position: static; justify-content: center; font-size: 0.95rem; font-weight: 700 }

/* The ending */

.captions {
  display: grid;
  grid-template-columns: 1fr 1fr;
  margin: -34px 0 14px;
  color: var(--muted-foreground);
  text-align: center;
  pointer-events: none;
}

.ending {
  display: grid;
  justify-items: center;
  gap: 8px;
  text-align: center;
  text-wrap: balance;
}

.ending h2 { margin: 0; outline: none; color: var(--lamplight); font: 600 2rem var(--font-heading) }
.ending p { margin: 0 }

.next { justify-self: center; margin: 6px 0 8px; padding: 12px 26px; font-size: 1.05rem }

.stars { display: flex; gap: 8px; color: #4a5185 }
.stars svg { width: 44px; height: 44px; fill: currentColor }
.stars .won { color: #ffc94d; animation: pop 450ms backwards }
.stars .won:nth-child(2) { animation-delay: 200ms }
.stars .won:nth-child(3) { animation-delay: 400ms }

@keyframes pop {
  from { scale: 0; rotate: -90deg }
  70% { scale: 1.3 }
}

/* The layouts

   A window is roomy, low or a phone's. Each size that depends on that is a variable, which is given
   here and used in one place. */

/* A roomy window has the tent beside the workbench. */
:root {
  --camp-width: 1348px;
  --camp-gap: 12px;
  --camp-padding: 14px 28px 16px;
  --header-gap: 8px 14px;
  --title-size: 1.9rem;
  /* The hooks' buttons need a tent of 285px, or they crowd each other. */
  --main-columns: minmax(300px, clamp(420px, 100dvh - 164px, 720px)) minmax(420px, 540px);
  --main-gap: 32px;
  --card-width: 58px;
  --tag-padding: 0 6px;
  --tag-size: 0.8rem;
  --bench-gap: 10px;
  --bench-padding: 16px 18px;
  --tally-label-size: 0.8rem;
  --tally-figure-size: 1.35rem;
  --plan-width: 90px;
  --coach-gap: 10px;
  --advice-height: calc(2lh + 20px);
  --advice-padding: 10px 14px;
  --advice-size: 1em;
  --actions-gap: 8px;
}

/* Its header stays on one row as it narrows. */
@media (820px < width <= 1140px) {
  :root { --title-size: 1.5rem }
}

/* A low window is the same, but packed more tightly. */
@media (width > 820px) and (height <= 700px) {
  :root {
    --camp-padding: 10px 28px;
    --bench-gap: 8px;
    --bench-padding: 12px;
    --advice-size: 0.9rem;
    --model-beside-tally: calc((100dvh - 390px) * 1.53);
    --small-button-padding: 10px;
    --small-tool-width: 38px;
  }

  /* A large phone on its side has no room to keep the coach in sight. */
  @media (height < 560px) {
    :root { --coach-clearance: auto }
    .coach { position: static }
  }
}

/* On a phone, the tent goes above the workbench. Every size is given afresh. */
@media (width <= 820px) {
  :root {
    --camp-width: 600px;
    --camp-gap: 4px;
    --camp-padding: 2px 10px 16px;
    --header-gap: 0 10px;
    --title-size: min(1.6rem, 5.8vw);
    --main-columns: minmax(0, 1fr);
    --main-gap: 8px;
    --card-width: 36px;
    --tag-padding: 0 5px;
    --tag-size: 0.7rem;
    --bench-gap: 6px;
    --bench-padding: 6px 8px 8px;
    --tally-label-size: 0.75rem;
    --tally-figure-size: 1.1rem;
    --plan-width: 104px;
    --coach-gap: 6px;
    --advice-height: calc(3lh + 12px);
    --advice-padding: 6px 10px;
    --advice-size: 0.85rem;
    --advice-line-height: 1.3;
    --actions-gap: 8px;
    --model-beside-tally: 31dvh;
    --small-button-padding: 10px;
    --small-tool-width: 38px;
  }

  .camp { align-content: start }

  /* The header has two rows, with the title and the switches above the progress and the levels. */
  h1 { flex: 1 1 calc(100% - 150px); line-height: 1.05 }
  .extras { order: 1 }
  .progress { order: 2; flex: 1 1 30%; flex-wrap: wrap; gap: 0 10px; font-size: 0.85rem }
  .progress span { line-height: 1.2; white-space: nowrap }
  header .segmented { order: 3 }
  header .segmented small { display: none }

  /* The tent takes what height the rest can spare. */
  .stage { justify-self: center; width: min(100%, max(300px, 78dvh - 308px)) }

  /* A narrow phone squeezes its rows of buttons. */
  @media (width <= 380px) {
    :root {
      --tally-figure-size: 1rem;
      --actions-gap: 4px;
      --small-button-padding: 7px;
      --small-tool-width: 34px;
    }

    .tools .segmented svg { display: none }
  }
}

/* A low window and a phone save room in the same two ways. */
@media (width <= 820px), (height <= 700px) {
  /* The buttons are small. On a touch screen they would otherwise be 44px high. */
  :is(header, .tools, .actions) button { min-height: 40px; padding-inline: var(--small-button-padding); font-size: 0.9rem }
  header button.icon { width: 38px; min-width: 0; padding: 0 }
  .tools button.icon { width: var(--small-tool-width); min-width: 0; padding: 0 }
  .segmented button { min-height: 34px }

  /* While the game is on, the tally goes beside the model. At 246px wide, the model is 160px high. */
  @media (width >= 360px) {
    .bench:has(.coach) { grid-template-columns: min(7rem, 100% - 246px) minmax(0, 1fr) }
    .bench > :not(.tally, #model) { grid-column: 1 / -1 }
    .bench:has(.coach) .tally { grid-auto-flow: row; align-self: center; white-space: nowrap }
    .bench:has(.coach) .tally div { padding-block: 2px; border-inline-start: none; line-height: 1.2 }
    .bench:has(.coach) .tally div + div { border-top: 1px solid var(--panel-edge) }
    .bench:has(.coach) #model { max-width: max(246px, var(--model-beside-tally)) }
  }

  /* Where that doesn't fit, neither does the tally's fourth column. */
  @media (width < 360px) {
    .tally .proved { display: flex; grid-area: 2 / 1 / auto / span 3; gap: 14px; margin-top: 6px; border: none }
  }
}

/* A contrast theme's colors only show on its own background, so the night goes, and the controls
   take all their colors from the theme. */
@media (forced-colors: active) {
  body { background: Canvas }
  .tools button:disabled { opacity: 1 }

  .hook, .plan button {
    forced-color-adjust: none;
    border-color: currentColor;
    background: ButtonFace;
    color: ButtonText;
  }

  /* Highlight may be see-through, so it's laid over the theme's background. */
  :is(.hook, .plan button, .album button, .extras button)[aria-pressed="true"] {
    background: linear-gradient(Highlight, Highlight) Canvas;
    color: HighlightText;
  }

  .hook.seen { border: 5px double }
  .hook .forecast { background: CanvasText; color: Canvas }
  .album [aria-pressed="true"] { padding: 4px }
  .plan .symbol { color: inherit }
  .plan .picked-out { box-shadow: 0 0 0 2px CanvasText }

  /* A hook stands on the tent's dark floor in any theme, so its outline keeps its color. */
  .camp :not(.hook):focus-visible { outline-color: CanvasText }

  /* These keep their colors, as pictures do. The model's white outlines need the dark. */
  #model, .tag, .legend i { forced-color-adjust: none }
  #model { border-radius: var(--radius); background: var(--panel) }
}

@media (prefers-reduced-motion: reduce) {
  * { animation: none !important; transition: none !important }
}
