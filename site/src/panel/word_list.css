.word-list {
  flex: 1 1 0;
  min-height: 2.5rem;
  padding-top: 0.6rem;
  border-top: 1px solid var(--raised);
}

p { max-height: 100%; margin: 0; overflow-y: auto; color: var(--faint); font-size: 0.88rem }

.words {
  display: grid;
  grid-template-columns: repeat(auto-fill, minmax(4.2rem, 1fr));
  max-height: 100%;
  overflow: auto;
  scrollbar-color: var(--edge) transparent;
  scrollbar-width: thin;
}

button { display: block; padding: 0.2rem; border-radius: 4px; font-size: 0.8rem; font-weight: 600 }
button:hover { background: var(--edge) }
.blocked { color: var(--faint); text-decoration: line-through 1px var(--alarm) }
span { color: var(--faint); font-weight: 400 }

/* Where there's only room for one row, it scrolls sideways. */
@media (width < 46rem), (height < 26rem) {
  .word-list { flex: none; height: 2.25rem; min-height: 0; padding: 0; border: 0 }
  p { font-size: 0.75rem; line-height: 1.4; text-align: center }
  .words { display: flex; gap: 0.3rem; scrollbar-width: none }
  button { flex: none; padding: 0.45rem 0.6rem; background: var(--raised) }
}
