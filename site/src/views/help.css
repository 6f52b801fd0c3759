h2 {
  margin: 0;
  font: 600 1.5rem var(--font-heading);
  outline: none;
}

ul {
  display: grid;
  gap: 0.7rem;
  margin: 1rem 0;
  padding: 0;
}

li {
  display: flex;
  gap: 0.8rem;
  margin: 0;
  color: var(--dim);
  line-height: 1.4;
}

li :global(svg) {
  flex: none;
  width: 1.3rem;
  height: 1.3rem;
  color: var(--amber);
}

strong {
  display: block;
  color: var(--cream);
}

.shortcuts {
  font-size: 0.8rem;
}

.shortcuts span {
  display: inline-block;
  margin-right: 0.8rem;
}
