/* A lit letter is a filled tile, and a dark one is bare over a broken line, as on the order pad. */
.usual {
  font-family: var(--font-type);
  white-space: nowrap;
  word-spacing: -0.3em;
}

.usual span {
  margin-right: 1px;
  padding-inline: 0.06em;
  transition: background 0.3s, color 0.3s;
}

.is-lit {
  border-radius: 0.15em;
  background: var(--amber);
  box-shadow: 0 0 0 1px var(--lit-edge, transparent);
  color: var(--ink);
  font-weight: 700;
}

.is-dark {
  border-bottom: 2px dotted var(--dark-line, var(--ember));
  font-weight: 400;
}

@media (forced-colors: active) {
  .is-lit {
    forced-color-adjust: none;
    background: var(--mark);
    box-shadow: none;
    color: var(--ground);
  }

  .is-dark {
    border-color: var(--mark);
  }
}
