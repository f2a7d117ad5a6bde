.rods { flex: 0 1 auto; min-height: 10rem; overflow-y: auto }
ul { margin: 0; padding: 0; list-style: none }

li {
  display: grid;
  grid-template-columns: 5.4rem auto 1fr;
  align-items: center;
  height: 2rem;
  margin: 0;
  color: #7c80b0;
  font-size: 0.88rem;
}

li.open { color: var(--ink) }
li.struck { color: var(--gold) }
li.stray { color: var(--alarm) }

.tiles { display: flex; gap: 2px; padding: 0; color: inherit; opacity: 1 }

b {
  display: grid;
  place-content: center;
  width: 1.5rem;
  height: 1.5rem;
  border: 1px solid var(--edge);
  border-radius: 4px;
  font-size: 0.82rem;
}

.open b { border-color: #5a5fa8 }
b.shared { border-color: transparent; background: #3d3785; color: var(--ink) }
b.own { border-color: currentColor }

.aim, .remove { justify-self: end; color: inherit; font-size: 0.82rem; white-space: nowrap }
.remove { gap: 0.2rem; height: 100%; min-height: 0; padding-inline: 0.4rem; color: var(--faint) }
.open .aim span { color: var(--bend-right); font-weight: 600 }
.open .aim .left { color: var(--bend-left) }

/* On a phone, the rods stand side by side as their towers do, over a row of any strays. */
@media (width < 46rem), (height < 34rem) {
  .rods { flex: none; min-height: 0; overflow: visible }
  ul { display: flex; gap: 0.25rem }
  li { font-size: 0.72rem }

  .rod {
    flex: 1 1 0;
    grid-template: 1rem 1.5rem 1.75rem / minmax(0, 1fr);
    justify-items: center;
    min-width: 0;
    height: auto;
  }

  .strays { overflow-x: auto; scrollbar-width: none }
  .stray { flex: none; grid-template-columns: 2.1rem 4.6rem 3rem; height: var(--stray-row) }

  .tiles { align-items: center; justify-content: center; gap: 1px; width: 100%; height: 100% }
  span.tiles { gap: 2px; padding-inline: 2px }

  b {
    flex: 0 1 0.68rem;
    min-width: 0;
    height: 1.15rem;
    border-width: 0 0 2px;
    border-radius: 0;
    font-size: 0.72rem;
  }

  .aim { justify-self: center }
  .remove { width: 100%; height: 1.75rem; background: var(--raised) }
}
