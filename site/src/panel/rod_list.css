/* Small windows change these rules, under "Layouts" in site/style.css. */

.rods { flex: 0 1 auto; min-height: 10rem; overflow-y: auto }
ul { margin: 0; padding: 0; list-style: none }

li {
  display: grid;
  grid-template-columns: 5.4rem auto 1fr;
  align-items: center;
  height: 2rem;
  margin: 0;
  color: #7c80b0;
  font-size: 0.88rem;
}

li.open { color: var(--ink) }
li.struck { color: var(--gold) }
li.stray { color: var(--alarm) }

.tiles { display: flex; gap: 2px; padding: 0; color: inherit; opacity: 1 }

b {
  display: grid;
  place-content: center;
  width: 1.5rem;
  height: 1.5rem;
  border: 1px solid var(--edge);
  border-radius: 4px;
  font-size: 0.82rem;
}

.open b { border-color: #5a5fa8 }
b.shared { border-color: transparent; background: #3d3785; color: var(--ink) }
b.own { border-color: currentColor }

.aim, .remove { justify-self: end; color: inherit; font-size: 0.82rem; white-space: nowrap }
.remove { gap: 0.2rem; height: 100%; min-height: 0; padding-inline: 0.4rem; color: var(--faint) }
.open .aim span { color: var(--bend-right); font-weight: 600 }
.open .aim .left { color: var(--bend-left) }
