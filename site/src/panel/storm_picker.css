h3 { display: flex; align-items: baseline; justify-content: space-between; margin: 0 0 0.5rem; font-size: 1rem }
h3 small { color: var(--gold); font-weight: 400; white-space: nowrap }

.season { display: grid; grid-template-columns: repeat(auto-fill, minmax(2.8rem, 1fr)); gap: 0.3rem }

.season button {
  display: grid;
  place-content: center;
  gap: 0.2rem;
  height: 2.9rem;
  padding: 0;
  background: var(--night);
  line-height: 1;
}

.season button:hover { background: var(--raised) }
.season [aria-current="true"] { box-shadow: inset 0 0 0 2px var(--spark) }
