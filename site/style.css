@import "stet/look";

@palette { color: #8f86ff; gray: cool }

:root {
  --font-heading: "Iowan Old Style", "Palatino Linotype", Palatino, Georgia, "Liberation Serif", serif;
  --night: #090a18;
  --panel: #10122a;
  --raised: #1d2044;
  --edge: #30346a;
  --ink: #eeedff;
  --faint: #a3a6d0;
  --spark: #b9b0ff;
  --gold: #ffd37a;
  --alarm: #ff8f9c;
  --bend-left: #7fd8ff;
  --bend-right: #ffb08a;
}

body { background: var(--night) }

.game {
  --popover: #171a3a;
  --secondary: #272b5a;
  --accent: #30346a;
  display: grid;
  grid-template-columns: minmax(0, 1fr) 25rem;
  height: 100dvh;
  color: var(--ink);
}

.stage { position: relative }
.sky, .sky canvas { position: absolute; inset: 0; width: 100%; height: 100% }
.sky.pointing { cursor: pointer }

.stage > header {
  position: absolute;
  inset: 0 0 auto;
  display: flex;
  align-items: center;
  gap: 0.25rem;
  padding: 1rem 1.25rem;
}

h1 {
  margin: 0 auto 0 0;
  font-size: 1.6rem;
  font-style: italic;
  font-weight: 400;
  text-shadow: 0 0 1.2rem #8f86ff;
}

.panel {
  display: flex;
  flex-direction: column;
  gap: 0.75rem;
  padding: 1rem;
  overflow-y: auto;
  border-left: 1px solid var(--raised);
  background: var(--panel);
}

/* It has room for two lines, so that the keys stay still as it changes. */
.message {
  display: grid;
  flex: none;
  place-content: center;
  height: 2.6rem;
  margin: auto 0 0;
  font-size: 0.88rem;
  line-height: 1.3;
  text-align: center;
  text-wrap: balance;
}

.message.good { color: var(--gold) }
.message.bad { color: var(--alarm) }

/* One lies just above the towers' names, and two over them, to cover no letter and move no key. */
.warnings { position: absolute; inset: auto 0 6%; display: grid; gap: 1px; pointer-events: none }
.warnings:has(p + p) { bottom: 0 }

.warnings p {
  margin: 0 auto;
  pointer-events: auto;
  padding: 0.1rem 0.75rem;
  border-radius: var(--radius);
  background: var(--raised);
  color: var(--alarm);
  font-size: 0.88rem;
  text-align: center;
}

/* Toasts keep to the sky, where they can't cover a key. */
.toasts { --toasts-inset: 4rem auto auto 1rem }

dialog { width: min(36rem, 100vw - 1.5rem) }
dialog h2 { margin: 0; font: italic 400 1.6rem var(--font-heading) }

/* On a phone, the sky, the rods and the keys fit in one view. */
@media (width < 46rem), (height < 34rem) {
  .game { --stray-row: 0rem }
  .game:has(.stray) { --stray-row: 2rem }
  .stage > header { gap: 0; padding: 0.3rem 0.25rem 0 0.75rem }
  h1 { font-size: 1.05rem }
}

/* Strays get their row from the sky, so that no key moves. */
@media (width < 46rem) {
  .game { --panel-height: 25.5rem; display: block; height: auto }
  .stage { height: calc(max(100svh - var(--panel-height), 17rem) - var(--stray-row)) }

  .panel {
    gap: 0.3rem;
    min-height: calc(var(--panel-height) + var(--stray-row));
    padding: 0.5rem;
    border: 0;
  }
}

@media (width < 46rem) and (height < 42.5rem) {
  .game { --panel-height: 23.25rem }
}

@media (width >= 46rem) and (height < 34rem) {
  .panel { gap: 0.25rem; padding: 0.35rem 0.5rem }
  .message { height: 2.3rem }
}
