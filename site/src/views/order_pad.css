.pad {
  display: flex;
  gap: 0.5rem;
  height: 3.1rem;
}

#order {
  display: flex;
  flex: 1;
  align-items: center;
  justify-content: center;
  gap: 0.1em;
  min-width: 0;
  overflow: hidden;
  border: 1px solid #000;
  border-radius: 0.6rem;
  background: #0b0706;
  box-shadow: inset 0 2px 10px #000, 0 1px #ffffff14;
  font: 700 1.9rem var(--font-type);
  outline: none;
}

#order:focus-visible {
  border-color: #7a5730;
}

.letter {
  border-bottom: 2px solid transparent;
  color: var(--amber);
  text-shadow: 0 0 0.5em #ff9d2e;
  transition: color 0.3s;
}

.letter.is-dark {
  border-bottom: 2px dashed var(--ember);
  color: #7c6c60;
  text-shadow: none;
}

.caret {
  width: 3px;
  height: 1em;
  background: var(--amber);
  animation: blink 1.1s steps(1) infinite;
}

#submit {
  width: 6.5rem;
  height: auto;
  padding: 0;
  font-weight: 700;
}

.message {
  display: grid;
  place-items: center;
  min-height: 2.1rem;
  margin: 0;
  color: var(--dim);
  font-size: 0.92rem;
  line-height: 1.2;
  text-align: center;
}

.is-asking {
  color: var(--spark);
  font-weight: 600;
}

.is-good {
  color: var(--leaf);
}

.is-bad {
  color: var(--ember);
}

@keyframes blink {
  50% { opacity: 0; }
}

@media (max-width: 640px) {
  .pad {
    margin-inline: 0.25rem;
  }

  #order.is-long {
    font-size: 1.2rem;
  }

  #submit {
    width: 5rem;
  }

  .message {
    min-height: 2.8rem;
    font-size: 0.85rem;
  }
}

@media (forced-colors: active) {
  .letter:not(.is-dark) {
    forced-color-adjust: none;
    border-radius: 0.15em;
    background: var(--mark);
    color: var(--ground);
    line-height: 1.2;
    text-shadow: none;
  }

  .caret {
    background: var(--mark);
  }
}
