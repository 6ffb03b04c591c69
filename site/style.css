@import "stet/look";

@palette { color: #ffc94d; gray: cool }

:root {
  --radius: 12px;
  --font-size: 1rem;
  --font-sans: ui-rounded, "SF Pro Rounded", Nunito, system-ui, sans-serif;
  --font-heading: var(--font-sans);
  --gold: #ffd25e;
  --soft: #aebbd8;
}

html {
  background: #060a18;
}

body {
  background: none;
}

.sky {
  position: fixed;
  inset: 0;
  z-index: -1;
  width: 100%;
  height: 100%;
  object-fit: cover;
  object-position: 65% 100%;
}

/* The frame */

.game {
  display: grid;
  grid-template-rows: auto 1fr;
  gap: 0.5rem;
  max-width: 100rem;
  min-height: 100dvh;
  margin: auto;
  padding: 1rem 1.75rem 1.25rem;
  background: none;
}

.game > header {
  display: flex;
  align-items: center;
  gap: 0.25rem;
}

h1 {
  margin: 0 auto 0 0;
  font-size: 1.35rem;
  font-weight: 800;
  white-space: nowrap;
}

h1 span {
  color: var(--gold);
}

.game > main {
  display: grid;
  grid-template: "briefing stage" 1fr / 19.5rem minmax(0, 1fr);
  gap: 1rem 2rem;
}

.briefing {
  grid-area: briefing;
}

/* The cabin is as large as the stage allows, and keeps its squares square. */

.stage {
  grid-area: stage;
  display: grid;
  place-items: center;
  container-type: size;
}

#board {
  --square: min(100cqw / var(--columns), 100cqh / var(--rows), 6rem);
  width: calc(var(--square) * var(--columns));
  height: calc(var(--square) * var(--rows));
}
