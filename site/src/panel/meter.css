/* Small windows change these rules, under "Layouts" in site/style.css. */

p { display: flex; align-items: baseline; justify-content: space-between; margin: 0 0 0.3rem }
strong { font-size: 1.5rem; line-height: 1 }
small { color: var(--faint) }

.cells { display: flex; gap: 3px; padding-inline: 2px }

i {
  flex: 1;
  height: 0.85rem;
  border: 1px solid var(--edge);
  border-radius: 2px;
  transform: skewX(-16deg);
  transition: background 0.3s, border-color 0.3s, box-shadow 0.3s;
}

.full { border-color: var(--spark); background: var(--spark); box-shadow: 0 0 0.5rem #8f86ffaa }
.wanted { border-color: var(--gold); background: #ffd37a44 }
.short .wanted { border-color: var(--alarm); background: #ff8f9c44 }
.short strong { color: var(--alarm) }
