aside {
  display: grid;
  align-content: end;
  gap: 0.5rem;
}

.portrait {
  justify-self: center;
  width: 8.5rem;
  height: auto;
  mask: linear-gradient(#000 82%, transparent);
}

p {
  margin: 0;
  font: italic 1.1rem var(--font-heading);
  text-align: center;
}

button {
  border: 1px solid var(--edge);
  background: var(--wood);
  color: var(--cream);
}

@media (max-width: 1000px) {
  aside {
    display: flex;
    align-items: center;
    justify-content: center;
    padding-inline: 0.5rem;
  }

  .portrait {
    display: none;
  }

  p {
    font-size: 0.95rem;
  }

  button {
    padding-inline: 0.6rem;
  }
}
