@import "stet/look";

@palette { color: #ffc94d; gray: cool }

:root {
  --radius: 12px;
  --font-size: 1rem;
  --font-sans: ui-rounded, "SF Pro Rounded", Nunito, system-ui, sans-serif;
  --font-heading: var(--font-sans);
  --gold: #ffd25e;
  --fan: rgb(124 200 255);
  --filter: rgb(110 231 168);
  --alarm: #ff8a7a;
  --soft: #aebbd8;
  --line: #2b3a60;
  --glass: rgb(11 19 40 / 0.88);
}

html {
  background: #060a18;
}

body {
  background: none;
}

.sky {
  position: fixed;
  inset: 0;
  z-index: -1;
  width: 100%;
  height: 100%;
  object-fit: cover;
  object-position: 65% 100%;
}

/* The frame */

.game {
  display: grid;
  grid-template-rows: auto 1fr;
  gap: 0.5rem;
  max-width: 100rem;
  min-height: 100dvh;
  margin: auto;
  padding: 1rem 1.75rem 1.25rem;
  background: none;
}

.game > header {
  display: flex;
  align-items: center;
  gap: 0.25rem;
}

h1 {
  margin: 0 auto 0 0;
  font-size: min(1.35rem, 5.5vw);
  font-weight: 800;
  line-height: 1.1;
}

h1 span {
  color: var(--gold);
}

.game > main {
  display: grid;
  grid-template:
    ". stage" 1fr
    "briefing stage" auto
    "gauges stage" auto
    "controls stage" auto
    ". stage" 1fr
    ". caption" 3rem
    / 19.5rem minmax(0, 1fr);
  gap: 0.9rem 2rem;
}

.briefing {
  grid-area: briefing;
}

.briefing small {
  color: var(--gold);
  font-size: 0.78rem;
  font-weight: 700;
  letter-spacing: 0.07em;
  text-transform: uppercase;
}

.briefing h2 {
  margin: 0.1rem 0 0.5rem;
  font-size: 1.9rem;
  font-weight: 800;
  line-height: 1.1;
  overflow-wrap: anywhere;
}

.briefing p {
  margin: 0;
  color: var(--soft);
}

/* Save comes and goes at the far end, so that Mirror stays put for a second press. */

.topline,
.offers {
  display: flex;
  flex-wrap: wrap;
  align-items: center;
  gap: 0.3rem;
}

.offers {
  width: 100%;
  margin-bottom: 0.15rem;
}

.offers button {
  gap: 0.3rem;
  height: auto;
  min-height: 1.9rem;
  padding: 0 0.55rem;
  background: #15213f;
  font-size: 0.8rem;
}

.caption {
  grid-area: caption;
  align-self: start;
  margin: 0;
  text-align: center;
}

.caption span:not(:empty) {
  display: inline-block;
  padding: 0.45rem 1.1rem;
  border-radius: 1.2rem;
  background: var(--glass);
}

/* The cabin is as large as the stage allows, and keeps its squares square. */

.stage {
  grid-area: stage;
  display: grid;
  place-items: center;
  container-type: size;
}

.board {
  --square: min(100cqw / var(--columns), 100cqh / var(--rows), 6rem);
  width: calc(var(--square) * var(--columns));
  height: calc(var(--square) * var(--rows));
  touch-action: manipulation;
  -webkit-tap-highlight-color: transparent;
}

.board canvas {
  display: block;
  width: 100%;
  height: 100%;
}

.board.aiming {
  cursor: pointer;
}

/* The gauges */

.gauges {
  grid-area: gauges;
  display: grid;
  grid-template-columns: 1fr 1fr;
  gap: 0.6rem 1rem;
  margin: 0;
  padding: 0.85rem 1rem;
  border: 1px solid var(--line);
  border-radius: 1rem;
  background: var(--glass);
}

.gauges dt {
  color: var(--soft);
  font-size: 0.8rem;
  font-weight: 400;
}

.gauges dd {
  display: flex;
  align-items: center;
  gap: 0.3rem;
  margin: 0;
  font-size: 1.4rem;
  font-weight: 800;
}

.bursts {
  grid-column: 1 / -1;
}

.bursts b {
  width: 1.3rem;
}

.bursts i {
  flex: 1;
  height: 0.7rem;
  border-radius: 0.35rem;
  background: var(--fan);
  transition: background 0.3s;
}

.bursts i.spent {
  background: var(--line);
}

.ring dd {
  color: var(--gold);
}

.ring.lost dd {
  color: var(--alarm);
}

/* The controls */

.controls {
  grid-area: controls;
  display: grid;
  gap: 0.9rem;
}

.vents {
  display: grid;
  grid-template-columns: repeat(auto-fit, minmax(45%, 1fr));
  gap: 0.5rem;
}

.vent {
  --tint: var(--fan);
  display: grid;
  grid-template-columns: auto 1fr;
  align-content: center;
  align-items: center;
  column-gap: 0.65rem;
  min-height: 3.6rem;
  padding: 0.4rem 0.75rem;
  border: 2px solid color-mix(in srgb, var(--tint) 45%, transparent);
  border-radius: 0.9rem;
  background: color-mix(in srgb, var(--tint) 12%, #0b1328);
  font-weight: 700;
  line-height: 1.2;
  text-align: start;
  touch-action: manipulation;
  transition: background 0.15s, border-color 0.15s;
}

.vent.filter {
  --tint: var(--filter);
}

.vent b {
  display: grid;
  place-items: center;
  width: 1.8rem;
  height: 1.8rem;
  border-radius: 50%;
  background: var(--tint);
  color: #0a1124;
}

.vent.filter b {
  grid-row: span 2;
}

.vent small {
  color: var(--soft);
  font-size: 0.78rem;
  font-weight: 400;
  white-space: nowrap;
}

.vent.aimed,
.vent.running {
  border-color: var(--tint);
  background: color-mix(in srgb, var(--tint) 30%, #0b1328);
}

.tools {
  display: flex;
  gap: 0.5rem;
}

.tools button {
  flex: 1;
  min-height: 2.75rem;
  padding-inline: 0.4rem;
  font-size: 0.92rem;
  border-color: var(--line);
  background: var(--glass);
  touch-action: manipulation;
}

button.hinted {
  box-shadow: 0 0 0 3px var(--gold), 0 0 1.2rem var(--gold);
}

/* The end of a game. The card covers the caption, and as little of the cabin as it can. */

.result {
  grid-area: stage / stage / caption / stage;
  z-index: 1;
  place-self: end center;
  display: flex;
  flex-wrap: wrap;
  align-items: center;
  justify-content: center;
  gap: 0.75rem 1.5rem;
  padding: 1rem 1.4rem;
  border: 2px solid var(--gold);
  border-radius: 1.2rem;
  background: #0b1328;
  box-shadow: 0 0.5rem 2.5rem #000a;
  animation: rise 0.35s ease-out;
}

.result.lost {
  border-color: var(--alarm);
}

.result h2 {
  margin: 0;
  font-size: 1.4rem;
  font-weight: 800;
}

.result p {
  margin: 0;
  color: var(--soft);
  font-size: 0.9rem;
}

.result footer {
  display: flex;
  flex-wrap: wrap;
  justify-content: center;
  gap: 0.5rem;
}

.result button {
  min-height: 2.75rem;
}

.result button:not(.primary) {
  background: #22355a;
}

.stars {
  display: inline-flex;
  gap: 0.1em;
  color: #55658f;
}

.stars svg {
  display: block;
  width: 1em;
  height: 1em;
}

.stars .earned svg {
  color: var(--gold);
  fill: currentColor;
}

.result .stars {
  font-size: 2rem;
}

.result .earned {
  animation: pop 0.4s 0.15s backwards;
}

.result .earned:nth-child(2) {
  animation-delay: 0.3s;
}

.result .earned:nth-child(3) {
  animation-delay: 0.45s;
}

@keyframes rise {
  from { opacity: 0; translate: 0 1rem; }
}

@keyframes pop {
  from { scale: 0; rotate: -60deg; }
  70% { scale: 1.3; }
}

/* Fields, and the toasts, which keep clear of the header, the game's buttons and a dialog's Close.
   They start past the column of buttons, and pile up downward. */

input,
textarea {
  background: #060a18;
}

.toasts {
  --toasts-inset: 6rem 0.5rem auto 22rem;
  width: min(24rem, 100vw - 22.5rem);
  margin-inline: auto;
}

.toast {
  border: 1px solid var(--filter);
  background: #15213f;
}

.toast[data-kind="error"] {
  border-color: var(--alarm);
}

/* Dialogs */

dialog {
  border: 1px solid var(--line);
  background: #0b1328;
}

dialog > header {
  display: flex;
  align-items: center;
  gap: 1rem;
}

dialog > header h2 {
  flex: 1;
  margin: 0;
  font-size: 1.4rem;
  font-weight: 800;
}

.cabins {
  width: min(58rem, 100vw - 1.5rem);
  max-width: none;
}

.cabins > header p {
  margin: 0;
  color: var(--gold);
  font-weight: 700;
}

.cabins ol,
.cabins ul {
  display: grid;
  grid-template-columns: repeat(auto-fill, minmax(9rem, 1fr));
  gap: 0.6rem;
  padding: 0;
  list-style: none;
}

.cabins li {
  display: grid;
  margin: 0;
}

.cabins li > button {
  display: grid;
  grid-template-rows: auto 1fr auto;
  place-items: center;
  gap: 0.35rem;
  padding: 0.7rem 0.4rem;
  border: 2px solid transparent;
  border-radius: 0.9rem;
  background: #15213f;
  font-size: 0.82rem;
  line-height: 1.2;
  text-align: center;
}

.cabins li > button:hover {
  background: #22355a;
}

.cabins li > button[aria-current="true"] {
  border-color: var(--gold);
}

.more {
  display: flex;
  flex-wrap: wrap;
  gap: 0.6rem;
}

.more button {
  flex: 1 1 19rem;
  row-gap: 0;
  padding-block: 0.4rem;
  flex-wrap: wrap;
  height: auto;
  min-height: 3rem;
  background: #22355a;
  font-weight: 700;
}

.more small {
  color: var(--soft);
  font-weight: 400;
}

.cabins .stars {
  font-size: 1rem;
}

.mine {
  outline: none;
}

.mine h3 {
  margin: 0.5rem 0 0.6rem;
  font-size: 1.15rem;
  font-weight: 800;
}

.mine h3 small,
.mine > p:not(.alert) {
  color: var(--soft);
  font-size: 0.85rem;
  font-weight: 400;
}

.mine li {
  grid-template: 1fr auto / minmax(0, 1fr);
  border-radius: 0.9rem;
  background: #111b36;
}

.cabins .mine ul {
  grid-template-columns: repeat(auto-fill, minmax(9.5rem, 1fr));
}

.upkeep {
  display: flex;
}

.upkeep button {
  flex: 1 1 auto;
  flex-direction: column;
  gap: 0.1rem;
  height: auto;
  min-height: 2.9rem;
  padding: 0;
  color: var(--soft);
  font-size: 0.7rem;
}

.upkeep svg {
  width: 1rem;
  height: 1rem;
}

.confirm,
.toast,
.mine li span {
  overflow-wrap: anywhere;
}

.score {
  display: flex;
  align-items: center;
  gap: 0.5rem;
}

.score small {
  color: var(--gold);
  font-weight: 700;
}

.uncopied textarea {
  min-height: 7rem;
  word-break: break-all;
}

/* A check's dialog, which checking.stet keeps unseen at first. Without !important, it would flash
   as the look animates its entrance. */

.opening,
.opening::backdrop {
  transition: opacity 0.2s;
}

.opening.unseen,
.opening.unseen::backdrop {
  opacity: 0 !important;
  pointer-events: none;
}

.opening p {
  display: flex;
  align-items: center;
  gap: 0.75rem;
}

svg.outline {
  width: 6.5rem;
  height: 4.2rem;
  fill: #7786ad;
}

.outline .crumb { fill: #f0c987; }
.outline .droplet { fill: #ff5d93; }
.outline .ring { fill: none; stroke: #ffe873; stroke-width: 0.25; }

.help {
  width: min(56rem, 100vw - 1.5rem);
  max-width: none;
}

.help ul,
.help .topics {
  display: grid;
  grid-template-columns: repeat(auto-fit, minmax(min(22rem, 100%), 1fr));
  gap: 1.25rem 1.5rem;
  padding: 0;
  list-style: none;
}

.help li {
  display: flex;
  align-items: start;
  gap: 0.75rem;
  margin: 0;
}

.help canvas {
  flex: none;
  width: min(9rem, 26vw);
  border-radius: 0.6rem;
  background: #111c33;
}

.help h3 {
  margin: 0 0 0.2rem;
  font-size: 1rem;
}

.help p {
  color: var(--soft);
  font-size: 0.88rem;
}

.help h3.part {
  color: var(--gold);
  font-weight: 800;
}

.help .topics {
  row-gap: 0.75rem;
}

.help h4 {
  margin: 0 0 0.2rem;
  font-size: 0.95rem;
}

.help .topics p,
.help li p {
  margin: 0;
}

.help dl.shortcuts {
  display: block;
  columns: 12rem;
  font-size: 0.88rem;
}

/* An upright screen has the cabin in the middle, and the buttons within reach of a thumb. */

@media (max-aspect-ratio: 1), (max-width: 36rem) {
  .sky {
    object-position: 30% 100%;
  }

  .game {
    padding: 0.5rem 0.6rem 0.75rem;
  }

  .game > header button {
    min-width: 2.75rem;
    min-height: 2.75rem;
  }

  .game > main {
    grid-template:
      "briefing" auto
      "gauges" auto
      "stage" minmax(min(66vw - 1.75rem, 40dvh), 1fr)
      "caption" 3.1rem
      "controls" auto
      / minmax(0, 1fr);
    gap: 0.5rem;
  }

  .briefing h2 {
    margin: 0 0 0.2rem;
    font-size: 1.35rem;
  }

  .toasts {
    --toasts-inset: 9.5rem 0 auto;
    width: min(24rem, 100vw - 1rem);
  }

  .briefing p,
  .caption {
    font-size: 0.87rem;
    line-height: 1.3;
  }

  .gauges {
    grid-template-columns: 1fr auto auto;
    padding: 0.4rem 0.8rem;
  }

  .gauges dd {
    gap: 0.15rem;
    font-size: 1.1rem;
  }

  .bursts {
    grid-column: auto;
  }

  .controls {
    gap: 0.5rem;
  }

  .vents {
    grid-template-columns: none;
    grid-auto-columns: 1fr;
    grid-auto-flow: column;
    gap: 0.35rem;
  }

  .vent {
    grid-template-columns: auto auto;
    justify-content: center;
    gap: 0.1rem 0.3rem;
    padding: 0.3rem 0.2rem;
    font-size: 0.87rem;
  }

  .vent b {
    width: 1.45rem;
    height: 1.45rem;
  }

  .vent.filter b {
    grid-row: auto;
  }

  .vent small {
    grid-column: 1 / -1;
    text-align: center;
  }

  .result {
    grid-area: caption / 1 / controls / 2;
    place-self: stretch;
    gap: 0.5rem 1rem;
    padding: 0.6rem;
    text-align: center;
  }

  .result h2 {
    font-size: 1.2rem;
  }

  .result .stars {
    font-size: 1.4rem;
  }
}

/* On the narrowest phones, four vents fit only with their numbers above their names. */

@media (max-width: 21rem) {
  .vent {
    grid-template-columns: auto;
    justify-items: center;
    padding-inline: 0;
  }
}

/* A phone on its side has little height, so the controls shrink. */

@media (min-aspect-ratio: 1) and (max-height: 34rem) {
  :root {
    font-size: 70%;
  }

  .game {
    padding-block: 0.25rem;
  }

  .game > main {
    row-gap: 0.4rem;
  }

  .briefing h2 {
    margin-block: 0 0.2rem;
    font-size: 1.35rem;
  }

  .gauges {
    row-gap: 0.3rem;
    padding-block: 0.55rem;
  }
}

/* The Workshop. It's one column that scrolls, unless the window is wide enough for more. */

.game > main.workshop {
  grid-template:
    "briefing"
    "stage"
    "verdict"
    "brushes"
    "actions"
    "papers"
    / minmax(0, 1fr);
  align-content: start;
  gap: 0.6rem;
}

.workshop .briefing {
  display: flex;
  flex-wrap: wrap;
  align-items: center;
  justify-content: space-between;
  column-gap: 0.5rem;
}

.workshop .briefing h2 {
  margin: 0;
  outline: none;
}

.workshop button:not(.primary, .ghost, .plain) {
  background: #22355a;
}

.workshop .stage {
  aspect-ratio: 13 / 9;
  width: 100%;
  max-height: 55dvh;
}

.easel {
  position: relative;
  border-radius: 0.5rem;
  cursor: crosshair;
  touch-action: none;
  user-select: none;
}

.brushes {
  grid-area: brushes;
  display: grid;
  grid-template-columns: repeat(5, minmax(0, 1fr));
  gap: 0.35rem;
}

.brushes button {
  display: grid;
  justify-items: center;
  gap: 0.15rem;
  padding: 0.35rem 0 0.25rem;
  border: 2px solid var(--line);
  border-radius: 0.8rem;
  background: var(--glass);
  font-size: min(0.75rem, 3.6vw);
  line-height: 1.15;
  touch-action: manipulation;
}

.brushes button[aria-pressed="true"] {
  border-color: var(--gold);
  background: #22355a;
}

.brushes canvas {
  width: 2.1rem;
  border-radius: 0.4rem;
}

.brushes svg {
  width: 2.1rem;
  height: 2.1rem;
  padding: 0.35rem;
}

.actions {
  grid-area: actions;
  display: flex;
  flex-wrap: wrap;
  align-content: start;
  gap: 0.5rem;
  align-self: start;
  padding: 0.6rem;
  border: 1px solid var(--line);
  border-radius: 1rem;
  background: var(--glass);
}

.actions label {
  display: flex;
  align-items: center;
  gap: 0.6rem;
  width: 100%;
}

.actions input {
  flex: 1;
  min-width: 0;
}

.actions p {
  width: 100%;
  margin: 0;
  font-size: 0.85rem;
  overflow-wrap: anywhere;
}

.actions button {
  flex: 1 1 auto;
  min-height: 2.75rem;
  padding-inline: 0.5rem;
}

.verdict {
  grid-area: verdict;
  display: grid;
  place-items: center;
  min-height: 3.4rem;
  margin: 0;
  font-size: 0.9rem;
  line-height: 1.3;
  text-align: center;
}

.verdict span {
  padding: 0.45rem 1.1rem;
  border: 1px solid var(--line);
  border-radius: 1.2rem;
  background: var(--glass);
}

.verdict.faulty span {
  border-color: var(--alarm);
}

.verdict.playable span {
  border-color: var(--gold);
  color: var(--gold);
  font-size: 1.3rem;
  font-weight: 800;
}

.papers {
  grid-area: papers;
  align-self: center;
  display: grid;
  grid-template-columns: minmax(0, 1fr);
  align-content: start;
  gap: 0.6rem;
  padding: 0.75rem;
  border: 1px solid var(--line);
  border-radius: 1rem;
  background: var(--glass);
}

.workshop label,
.starts > span {
  color: var(--soft);
  font-size: 0.85rem;
  font-weight: 400;
}

.as-text textarea {
  height: calc(9lh + 2rem);
  max-height: none;
  color: white;
  font: 1rem / 1.25 ui-monospace, Menlo, Consolas, monospace;
  font-variant-ligatures: none;
  letter-spacing: 0.2em;
  white-space: pre;
  resize: none;
}

.legend {
  display: flex;
  flex-wrap: wrap;
  gap: 0.25rem 0.6rem;
  margin: 0;
  padding: 0;
  color: var(--soft);
  font-size: 0.78rem;
  list-style: none;
}

.legend li {
  margin: 0;
}

.legend code {
  margin-right: 0.25rem;
  color: white;
}

.starts {
  display: grid;
  grid-template-columns: minmax(0, 1fr);
  gap: 0.4rem;
}

.starts button {
  flex-direction: column;
  gap: 0;
  height: auto;
  min-height: 2.75rem;
  padding-block: 0.3rem;
  white-space: normal;
  overflow-wrap: anywhere;
}

.starts small {
  color: var(--soft);
  font-weight: 400;
}

@media (min-aspect-ratio: 1) and (min-width: 36.01rem) {
  .game > main.workshop {
    grid-template:
      "briefing stage" auto
      "brushes stage" auto
      "actions stage" minmax(min-content, 1fr)
      "actions verdict" 4.6rem
      "papers papers" auto
      / 19.5rem minmax(0, 1fr);
    gap: 0.7rem 1.5rem;
  }

  .workshop .stage {
    aspect-ratio: auto;
    min-height: calc(100dvh - 11rem);
    max-height: none;
  }
}

@media (min-aspect-ratio: 1) and (min-width: 70rem) {
  .game > main.workshop {
    grid-template:
      ". stage papers" 1fr
      "briefing stage papers" auto
      "brushes stage papers" auto
      "actions stage papers" auto
      ". stage papers" 1fr
      ". verdict ." 4.6rem
      / 19.5rem minmax(0, 1fr) 15rem;
  }
}

@media (prefers-reduced-motion: reduce) {
  .result,
  .result .earned {
    animation: none;
  }
}
