.victory {
  display: grid;
  flex: 1 0 auto;
  place-content: center;
  justify-items: center;
  gap: 0.6rem;
  padding: 1rem;
  border-radius: var(--radius);
  outline: none;
  background: radial-gradient(closest-side, #8f86ff30, transparent);
  text-align: center;
  opacity: 0;
  transition: opacity 0.6s;
}

.victory.ready { opacity: 1 }
.victory .stars { font-size: 2.4rem; line-height: 1; letter-spacing: 0.1em }
.row { justify-content: center; margin-top: 0.5rem }
h2 { margin: 0; font: italic 400 2.1rem var(--font-heading) }
p { margin: 0; color: var(--faint); text-wrap: balance }

.stars { color: var(--gold) }
.unearned { color: #7c80b0 }
