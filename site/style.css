@import "stet/look";

@palette { color: #8f86ff; gray: cool }

:root {
  --font-heading: "Iowan Old Style", "Palatino Linotype", Palatino, Georgia, "Liberation Serif", serif;
  --night: #090a18;
  --panel: #10122a;
  --raised: #1d2044;
  --edge: #30346a;
  --ink: #eeedff;
  --faint: #a3a6d0;
  --spark: #b9b0ff;
  --gold: #ffd37a;
  --alarm: #ff8f9c;
  --bend-left: #7fd8ff;
  --bend-right: #ffb08a;
}

body { background: var(--night) }

.game {
  --popover: #171a3a;
  --secondary: #272b5a;
  --accent: #30346a;
  display: grid;
  grid-template-columns: minmax(0, 1fr) 25rem;
  height: 100dvh;
  color: var(--ink);
}

.stage { position: relative }
.sky, .sky canvas { position: absolute; inset: 0; width: 100%; height: 100% }
.sky.pointing { cursor: pointer }

.stage > header {
  position: absolute;
  inset: 0 0 auto;
  display: flex;
  align-items: center;
  gap: 0.25rem;
  padding: 1rem 1.25rem;
}

h1 {
  margin: 0 auto 0 0;
  font-size: 1.6rem;
  font-style: italic;
  font-weight: 400;
  text-shadow: 0 0 1.2rem #8f86ff;
}

.panel {
  display: flex;
  flex-direction: column;
  gap: 0.75rem;
  padding: 1rem;
  overflow-y: auto;
  border-left: 1px solid var(--raised);
  background: var(--panel);
}

/* It has room for two lines, so that the keys stay still as it changes. */
.message {
  display: grid;
  flex: none;
  place-content: center;
  height: 2.6rem;
  margin: auto 0 0;
  font-size: 0.88rem;
  line-height: 1.3;
  text-align: center;
  text-wrap: balance;
}

.message.good { color: var(--gold) }
.message.bad { color: var(--alarm) }

/* Warnings float at the foot of the sky, so that no key moves as they come and go. A single one
   fits between the lowest letters and the towers' names. Two may not, so they go down to the edge,
   where they hide the names and not the letters. */
.warnings { position: absolute; inset: auto 0 6%; display: grid; gap: 1px; pointer-events: none }
.warnings:has(p + p) { bottom: 0 }

.warnings p {
  margin: 0 auto;
  pointer-events: auto;
  padding: 0.1rem 0.75rem;
  border-radius: var(--radius);
  background: var(--raised);
  color: var(--alarm);
  font-size: 0.88rem;
  text-align: center;
}

/* Toasts keep to the sky, where they can't cover a key. */
.toasts { --toasts-inset: 4rem auto auto 1rem }

dialog { width: min(36rem, 100vw - 1.5rem) }
dialog h2 { margin: 0; font: italic 400 1.6rem var(--font-heading) }

/* Layouts

   The window's size alone picks one of these five, whatever the device. A rem is usually 16 pixels.

   Layout             Width         Height           Panel         Keys    Word list
   roomy              from 46rem    from 34rem       at the side   large   a grid
   short              from 46rem    26rem to 34rem   at the side   small   a grid
   very short         from 46rem    under 26rem      at the side   small   one row
   narrow             under 46rem   from 42.5rem     below         large   one row
   narrow and short   under 46rem   under 42.5rem    below         small   one row

   The rules above and the sheets in src/panel are for the roomy one, and every change for the
   others is here. Those sheets come after this one, so a rule that overrides theirs also names an
   element around its own. */

/* All but roomy: the title and the meter shrink, and the rods stand side by side as their towers
   do, over a row of any strays. */
@media (width < 46rem), (height < 34rem) {
  .game { --stray-row: 0rem }
  .game:has(.stray) { --stray-row: 2rem }
  .stage > header { gap: 0; padding: 0.3rem 0.25rem 0 0.75rem }
  h1 { font-size: 1.05rem }

  .panel .meter { display: flex; flex: none; align-items: center; gap: 0.5rem; height: 1.25rem }
  .meter p { display: contents; white-space: nowrap }
  .meter strong { font-size: 1.15rem }
  .meter small { order: 1 }
  .meter .cells { flex: 1; gap: 2px }

  .panel .rods { flex: none; min-height: 0; overflow: visible }
  .rods ul { display: flex; gap: 0.25rem }
  .rods li { font-size: 0.72rem }

  .rods .rod {
    flex: 1 1 0;
    grid-template: 1rem 1.5rem 1.75rem / minmax(0, 1fr);
    justify-items: center;
    min-width: 0;
    height: auto;
  }

  .rods .strays { overflow-x: auto; scrollbar-width: none }
  .rods .stray { flex: none; grid-template-columns: 2.1rem 4.6rem 3rem; height: var(--stray-row) }

  .rods .tiles { align-items: center; justify-content: center; gap: 1px; width: 100%; height: 100% }
  .rods span.tiles { gap: 2px; padding-inline: 2px }

  .rods b {
    flex: 0 1 0.68rem;
    min-width: 0;
    height: 1.15rem;
    border-width: 0 0 2px;
    border-radius: 0;
    font-size: 0.72rem;
  }

  .rods .aim { justify-self: center }
  .rods .remove { width: 100%; height: 1.75rem; background: var(--raised) }
}

/* Short and very short: the panel stays at the side, with less space between its parts. */
@media (width >= 46rem) and (height < 34rem) {
  .panel { gap: 0.25rem; padding: 0.35rem 0.5rem }
  .message { height: 2.3rem }
}

/* Both narrow layouts: the panel goes below. Strays get their row from the sky, so no key moves. */
@media (width < 46rem) {
  .game { --panel-height: 25.5rem; display: block; height: auto }
  .stage { height: calc(max(100svh - var(--panel-height), 17rem) - var(--stray-row)) }

  .panel {
    gap: 0.3rem;
    min-height: calc(var(--panel-height) + var(--stray-row));
    padding: 0.5rem;
    border: 0;
  }
}

/* Narrow and short: the sky gets the height that the small keys save. */
@media (width < 46rem) and (height < 42.5rem) {
  .game { --panel-height: 23.25rem }
}

/* All three short layouts: the keys give way before the sky does. */
@media (width < 46rem) and (height < 42.5rem), (height < 34rem) {
  .typing .entry { margin: 0 }
  .typing .entry > * { height: 2.25rem; min-height: 0 }
  .typing .key { gap: 0.15rem; height: 2.4rem; min-height: 0 }
}

/* Very short, and both narrow layouts: the word list has one row, which scrolls sideways. */
@media (width < 46rem), (height < 26rem) {
  .panel .word-list { flex: none; height: 2.25rem; min-height: 0; padding: 0; border: 0 }
  .word-list p { font-size: 0.75rem; line-height: 1.4; text-align: center }
  .word-list .words { display: flex; gap: 0.3rem; scrollbar-width: none }
  .words button { flex: none; padding: 0.45rem 0.6rem; background: var(--raised) }
}
