@import "stet/look";

@palette { color: #ffc94d; gray: cool }

:root {
  --radius: 12px;
  --font-size: 1rem;
  --font-sans: ui-rounded, "SF Pro Rounded", Nunito, system-ui, sans-serif;
  --font-heading: var(--font-sans);
  --gold: #ffd25e;
  --fan: rgb(124 200 255);
  --filter: rgb(110 231 168);
  --alarm: #ff8a7a;
  --soft: #aebbd8;
  --line: #2b3a60;
  --glass: rgb(11 19 40 / 0.88);
}

html {
  background: #060a18;
}

body {
  background: none;
}

.sky {
  position: fixed;
  inset: 0;
  z-index: -1;
  width: 100%;
  height: 100%;
  object-fit: cover;
  object-position: 65% 100%;
}

/* The frame */

.game {
  display: grid;
  grid-template-rows: auto 1fr;
  gap: 0.5rem;
  max-width: 100rem;
  min-height: 100dvh;
  margin: auto;
  padding: 1rem 1.75rem 1.25rem;
  background: none;
}

.game > header {
  display: flex;
  align-items: center;
  gap: 0.25rem;
}

h1 {
  margin: 0 auto 0 0;
  font-size: 1.35rem;
  font-weight: 800;
  white-space: nowrap;
}

h1 span {
  color: var(--gold);
}

.game > main {
  display: grid;
  grid-template:
    ". stage" 1fr
    "briefing stage" auto
    "gauges stage" auto
    "controls stage" auto
    ". stage" 1fr
    ". caption" 3rem
    / 19.5rem minmax(0, 1fr);
  gap: 0.9rem 2rem;
}

.briefing {
  grid-area: briefing;
}

.briefing h2 {
  margin: 0.1rem 0 0.5rem;
  font-size: 1.9rem;
  font-weight: 800;
  line-height: 1.1;
}

.briefing p {
  margin: 0;
  color: var(--soft);
}

.caption {
  grid-area: caption;
  align-self: start;
  margin: 0;
  text-align: center;
}

.caption span:not(:empty) {
  display: inline-block;
  padding: 0.45rem 1.1rem;
  border-radius: 1.2rem;
  background: var(--glass);
}

/* The cabin is as large as the stage allows, and keeps its squares square. */

.stage {
  grid-area: stage;
  display: grid;
  place-items: center;
  container-type: size;
}

#board {
  --square: min(100cqw / var(--columns), 100cqh / var(--rows), 6rem);
  width: calc(var(--square) * var(--columns));
  height: calc(var(--square) * var(--rows));
  touch-action: manipulation;
  -webkit-tap-highlight-color: transparent;
}

#board.aiming {
  cursor: pointer;
}

/* The gauges */

.gauges {
  grid-area: gauges;
  display: grid;
  grid-template-columns: 1fr 1fr;
  gap: 0.6rem 1rem;
  margin: 0;
  padding: 0.85rem 1rem;
  border: 1px solid var(--line);
  border-radius: 1rem;
  background: var(--glass);
}

.gauges dt {
  color: var(--soft);
  font-size: 0.8rem;
  font-weight: 400;
}

.gauges dd {
  display: flex;
  align-items: center;
  gap: 0.3rem;
  margin: 0;
  font-size: 1.4rem;
  font-weight: 800;
}

.bursts {
  grid-column: 1 / -1;
}

.bursts b {
  width: 1.3rem;
}

.bursts i {
  flex: 1;
  height: 0.7rem;
  border-radius: 0.35rem;
  background: var(--fan);
  transition: background 0.3s;
}

.bursts i.spent {
  background: var(--line);
}

.ring dd {
  color: var(--gold);
}

.ring.lost dd {
  color: var(--alarm);
}

/* The controls */

.controls {
  grid-area: controls;
  display: grid;
  gap: 0.9rem;
}

.vents {
  display: grid;
  grid-template-columns: repeat(auto-fit, minmax(45%, 1fr));
  gap: 0.5rem;
}

.vent {
  --tint: var(--fan);
  display: grid;
  grid-template-columns: auto 1fr;
  align-content: center;
  align-items: center;
  column-gap: 0.65rem;
  min-height: 3.6rem;
  padding: 0.4rem 0.75rem;
  border: 2px solid color-mix(in srgb, var(--tint) 45%, transparent);
  border-radius: 0.9rem;
  background: color-mix(in srgb, var(--tint) 12%, #0b1328);
  font-weight: 700;
  line-height: 1.2;
  text-align: start;
  touch-action: manipulation;
  transition: background 0.15s, border-color 0.15s;
}

.vent.filter {
  --tint: var(--filter);
}

.vent b {
  display: grid;
  place-items: center;
  width: 1.8rem;
  height: 1.8rem;
  border-radius: 50%;
  background: var(--tint);
  color: #0a1124;
}

.vent.filter b {
  grid-row: span 2;
}

.vent small {
  color: var(--soft);
  font-size: 0.78rem;
  font-weight: 400;
  white-space: nowrap;
}

.vent.aimed,
.vent.running {
  border-color: var(--tint);
  background: color-mix(in srgb, var(--tint) 30%, #0b1328);
}

.tools {
  display: flex;
  gap: 0.5rem;
}

.tools button {
  flex: 1;
  min-height: 2.75rem;
  padding-inline: 0.5rem;
  border-color: var(--line);
  background: var(--glass);
  touch-action: manipulation;
}
