main {
  display: flex;
  flex-direction: column;
  min-height: 100dvh;
  overflow-x: clip;
  background: var(--night);
  color: var(--cream);
}

.kitchen {
  display: grid;
  grid-template-columns: 11.5rem minmax(0, 43rem) 11.5rem;
  gap: 1rem;
  justify-content: center;
  padding: 0.75rem 1rem;
}

.console {
  padding: 0.75rem 0.9rem 0.6rem;
  border: 1px solid var(--edge);
  border-radius: 1.1rem;
  background: linear-gradient(#2a1c16, #1b120e);
  box-shadow: inset 0 1px #ffffff12, 0 0 5rem #ff9d2e14;
}

@media (max-width: 1000px) {
  .kitchen {
    grid-template-columns: minmax(0, 43rem);
    gap: 0.6rem;
  }
}

@media (max-width: 640px) {
  .kitchen {
    padding: 0.5rem 0;
  }

  .console {
    padding: 0.6rem 0.25rem;
    border-width: 1px 0 0;
    border-radius: 0;
  }
}
