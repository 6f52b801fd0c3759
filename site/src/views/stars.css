.stars,
.stars span {
  display: inline-flex;
  gap: 0.12em;
  color: #6b5546;
}

.stars :global(svg) {
  width: 1em;
  height: 1em;
  stroke-width: 1.5;
}

.is-earned :global(svg) {
  fill: var(--amber);
  color: var(--amber);
  filter: drop-shadow(0 0 0.25em #ff9d2e99);
}

@media (forced-colors: active) {
  .stars span :global(svg) {
    color: var(--mark);
    filter: none;
  }

  .is-earned :global(svg) {
    fill: var(--mark);
  }
}
