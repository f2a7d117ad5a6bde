/* Small windows change these rules, under "Layouts" in site/style.css. */

.typing { display: grid; gap: 0.3rem; max-width: none }

.entry { display: flex; gap: 0.3rem; margin-bottom: 0.2rem }
.entry > * { height: 2.6rem }

input {
  flex: 1;
  width: 0;
  border-color: var(--edge);
  background: var(--night);
  color: var(--ink);
  font-size: 1.4rem;
  font-weight: 700;
  letter-spacing: 0.3em;
  text-align: center;
  text-transform: uppercase;
}

input::placeholder { font-size: 1rem; font-weight: 400; letter-spacing: 0; text-transform: none }

.keys { display: flex; justify-content: center; gap: 0.2rem }

.key {
  display: grid;
  flex: 0 0 calc((100% - 1.8rem) / 10);
  place-content: center;
  justify-items: center;
  gap: 0.25rem;
  min-width: 0;
  height: 3rem;
  padding: 0;
  border: 1px solid var(--edge);
  background: var(--raised);
  color: var(--ink);
  line-height: 1;
  touch-action: manipulation;
  transition: opacity 0.15s, background 0.15s;
}

.key:hover { background: var(--edge) }
.key b { font-size: 1rem }
.key small { color: var(--bend-right); font-size: 0.72rem; font-weight: 600 }
.key.left small { color: var(--bend-left) }
.key.paid { border-color: var(--spark); background: #3d3785; box-shadow: 0 0 0.6rem #8f86ff88 }
.key.dead { border-color: transparent; background: none; opacity: 0.5 }
.key.blocked { position: relative; border-color: var(--alarm); background: #4d1f3a }
.key.blocked.dead { opacity: 0.7 }
.mark { position: absolute; top: -0.3rem; right: -0.2rem; color: var(--alarm) }
.mark :global(svg) { display: block; width: 0.9rem; height: 0.9rem; fill: currentColor }
.key.broad { flex: 1; font-size: 0.8rem }
.key.ready { border-color: var(--gold); background: var(--gold); color: var(--night) }
