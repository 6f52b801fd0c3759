header {
  display: flex;
  flex-wrap: wrap;
  align-items: center;
  gap: 0.2rem 0.6rem;
  padding: 0.45rem max(1.25rem, 50vw - 38rem);
}

h1 {
  margin: 0;
  font: 600 1.45rem var(--font-heading);
  white-space: nowrap;
}

h1 em {
  color: var(--amber);
  text-shadow: 0 0 1rem #ff9d2e99;
}

button {
  color: var(--cream);
}

dl {
  display: flex;
  gap: 1.75rem;
  margin: 0 0.6rem 0 auto;
}

dl > div,
dt {
  display: flex;
  align-items: center;
  gap: 0.4rem;
}

dt {
  color: var(--dim);
  font-size: 0.8rem;
}

dd {
  margin: 0;
  font-size: 1.1rem;
  font-weight: 700;
  font-variant-numeric: tabular-nums;
  white-space: nowrap;
}

dd small {
  color: var(--dim);
  font-size: 0.8rem;
  font-weight: 400;
}

.is-worrying dd {
  color: var(--ember);
}

@media (max-width: 1000px) {
  header {
    gap: 0;
    padding-inline: 0.75rem;
  }

  h1 {
    margin-right: auto;
    font-size: min(1.3rem, 4.5vw);
  }

  #evening {
    gap: 0.1rem;
    padding-inline: 0.2rem;
    font-size: 0.75rem;
  }

  dl {
    order: 1;
    justify-content: space-between;
    gap: 0;
    width: 100%;
    margin: 0;
  }

  dt :global(svg) {
    display: none;
  }
}
