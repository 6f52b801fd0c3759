/* The height is fixed, so that the keys don't shift as the regulars leave. */
#bookings {
  display: flex;
  flex: none;
  align-items: center;
  gap: 1.5rem;
  height: 2.2rem;
  margin: 0.4rem max(1rem, 50vw - 34rem) -0.3rem;
  padding-inline: 0.8rem;
  border: 1px solid #6b2f42;
  border-radius: 0.5rem;
  background: #27121a;
}

h2 {
  display: flex;
  align-items: center;
  gap: 0.4rem;
  margin: 0;
  color: var(--rose);
  font: 0.72rem var(--font-type);
  text-transform: uppercase;
}

ol {
  display: grid;
  flex: 1;
  grid-template-columns: repeat(3, minmax(0, 1fr));
  margin: 0;
  padding: 0;
  list-style: none;
}

li {
  display: flex;
  align-items: baseline;
  gap: 0 0.6rem;
  margin: 0;
  font-size: 1.1rem;
  line-height: 1.35;
}

p,
small {
  margin: 0;
  color: var(--dim);
  font-size: 0.8rem;
  white-space: nowrap;
}

@media (max-width: 1000px) {
  #bookings {
    flex-direction: column;
    align-items: stretch;
    gap: 0.1rem;
    height: 3.5rem;
    padding: 0.2rem 0.4rem 0;
  }

  li {
    flex-direction: column;
    font-size: min(0.9rem, 3.1vw);
    line-height: 1.2rem;
  }

  small {
    font-size: 0.7rem;
    line-height: 1.2;
  }
}

@media (max-width: 760px) {
  #bookings {
    margin: 0.2rem 0.35rem -0.2rem;
  }
}
