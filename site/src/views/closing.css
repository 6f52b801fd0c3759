.closing {
  display: grid;
  grid-template-columns: minmax(0, 20rem) minmax(0, 42rem);
  align-items: start;
  justify-content: center;
  gap: 0 3rem;
  padding: 0 1rem 1.5rem;
  border-top: 4px solid #8a6a3a;
}

.closing > :global(*) {
  animation: appear 0.7s ease-out;
}

.summary {
  padding-block: 1.5rem;
  text-align: center;
}

.award {
  font-size: 3rem;
  line-height: 1;
}

h2 {
  margin: 0.2rem 0 0.6rem;
  font: 600 2rem var(--font-heading);
  outline: none;
}

p {
  margin: 0.3rem 0;
  text-wrap: balance;
}

#remark {
  color: var(--dim);
}

.choices {
  display: grid;
  grid-template-columns: 1fr 1fr;
  gap: 0.5rem;
  margin-top: 1.2rem;
}

.choices > :first-child,
.club {
  grid-column: 1 / -1;
  min-height: 2.8rem;
}

@keyframes appear {
  from { opacity: 0; }
}

@media (max-width: 860px) {
  .closing {
    grid-template-columns: minmax(0, 36rem);
    padding-inline: 0.5rem;
  }
}
