aside {
  padding: 0.6rem 0.8rem;
  border: 5px solid #3f2918;
  border-radius: 0.4rem;
  background: radial-gradient(at 100% 40%, #252c25, #141815);
  color: #e3e2d3;
  font: italic 1rem / 1.15 var(--font-heading);
}

h2 {
  margin: 0 0 0.4rem;
  padding-bottom: 0.3rem;
  border-bottom: 1px solid #e3e2d344;
  font: 600 1.05rem var(--font-heading);
  text-align: center;
}

p {
  margin: 1rem 0 0;
  color: #a3a596;
  text-align: center;
}

ol {
  margin: 0;
  padding: 0;
  list-style: none;
}

li {
  display: flex;
  justify-content: space-between;
  gap: 0.3rem;
  margin: 0;
  animation: chalk 0.6s ease-out;
}

b {
  color: var(--amber);
  font-weight: 400;
}

@keyframes chalk {
  from { clip-path: inset(0 100% 0 0); }
  to { clip-path: inset(0); }
}

@media (max-width: 1000px) {
  aside {
    order: 1;
    margin-inline: 0.5rem;
  }

  p {
    margin: 0;
  }

  ol {
    display: flex;
    flex-wrap: wrap;
    justify-content: center;
    gap: 0.2rem 1rem;
  }
}
