/* Small windows change these rules, under "Layouts" in site/style.css. */

.word-list {
  flex: 1 1 0;
  min-height: 2.5rem;
  padding-top: 0.6rem;
  border-top: 1px solid var(--raised);
}

p { max-height: 100%; margin: 0; overflow-y: auto; color: var(--faint); font-size: 0.88rem }

.words {
  display: grid;
  grid-template-columns: repeat(auto-fill, minmax(4.2rem, 1fr));
  max-height: 100%;
  overflow: auto;
  scrollbar-color: var(--edge) transparent;
  scrollbar-width: thin;
}

button { display: block; padding: 0.2rem; border-radius: 4px; font-size: 0.8rem; font-weight: 600 }
button:hover { background: var(--edge) }
.blocked { color: var(--faint); text-decoration: line-through 1px var(--alarm) }
span { color: var(--faint); font-weight: 400 }
