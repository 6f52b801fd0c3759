.weeks {
  display: flex;
  align-items: center;
  justify-content: space-between;
}

h2 {
  margin: 0;
  font: 600 clamp(1.05rem, 4.5vw, 1.4rem) var(--font-heading);
}

.nights {
  display: grid;
  gap: 0.3rem;
  margin-block: 0.8rem;
}

.nights button {
  display: grid;
  grid-template-columns: 1fr auto auto;
  align-items: center;
  gap: 1rem;
  padding: 0.55rem 0.9rem;
  border: 1px solid var(--edge);
  border-radius: 0.5rem;
  background: #1a110d;
  font-size: 1.15rem;
  text-align: left;
  cursor: pointer;
}

.nights button:hover {
  background: #33211a;
}

.nights [aria-current="true"] {
  border-color: var(--amber);
}

strong {
  font-family: var(--font-heading);
}

small {
  color: var(--dim);
  font-size: 0.8rem;
}

@media (forced-colors: active) {
  .nights button[aria-current="true"] {
    --ground: Highlight;
    --mark: HighlightText;
    forced-color-adjust: none;
    border-color: var(--ground);
    background: var(--ground);
    color: var(--mark);
  }

  small {
    color: inherit;
  }
}
