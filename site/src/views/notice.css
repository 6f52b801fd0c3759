#notice {
  display: flex;
  align-items: center;
  justify-content: space-between;
  gap: 0.5rem;
  margin: 0 max(0.4rem, 50vw - 22rem) 0.3rem;
  padding: 0.3rem 0.3rem 0.3rem 0.8rem;
  font-size: 0.9rem;
  line-height: 1.25;
}

p {
  margin: 0;
}

button {
  flex: none;
}
