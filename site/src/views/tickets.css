.rail {
  display: grid;
  grid-template-columns: repeat(4, minmax(0, 1fr));
  gap: 0.4rem 1.5rem;
  padding: 0 max(1rem, 50vw - 34rem);
  border-top: 4px solid #8a6a3a;
}

.peg {
  display: grid;
  min-height: 6.4rem;
}

.ticket {
  display: grid;
  justify-content: stretch;
  align-content: space-between;
  gap: 0.15rem;
  margin-bottom: 0.3rem;
  padding: 0.55rem 0.8rem 0.9rem;
  border-radius: 0;
  background: #b9a98a;
  color: var(--ink);
  text-align: left;
  white-space: normal;
  cursor: pointer;
  /* This tears the bottom edge. */
  mask: conic-gradient(from -45deg at bottom, #0000, #000 1deg 89deg, #0000 90deg) 50% 0 / 12px calc(100% + 1px);
  transition: background 0.2s, margin 0.2s;
  animation: print 0.6s ease-out backwards;
}

.ticket[aria-pressed="true"] {
  margin-bottom: 0;
  background: linear-gradient(#fff4da, #ffe2a8);
}

.ticket:focus-visible {
  outline: 3px solid var(--ink);
  outline-offset: -5px;
}

.top,
.bottom {
  display: flex;
  flex-wrap: wrap;
  align-items: center;
  justify-content: space-between;
  gap: 0.15rem 0.3rem;
  font: 0.72rem var(--font-type);
}

.top {
  text-transform: uppercase;
}

.craving {
  display: flex;
  align-items: center;
  gap: 0.45rem;
  font: 700 1.3rem / 1.1 var(--font-heading);
}

.craving :global(svg) {
  flex: none;
}

/* Amber is close to the paper's own color, so a lit tile gets an edge. */
.their-usual {
  --lit-edge: #6b3a08;
  --dark-line: #8e2417;
  container-type: inline-size;
  line-height: 1.1;
}

.ticket .critic,
.regular,
.is-urgent .patience {
  padding: 0 0.3rem;
  border-radius: 3px;
  background: #8e2417;
  color: #fff4da;
  font-weight: 700;
}

.ticket .critic {
  background: #3d2a63;
}

.regular {
  display: flex;
  align-items: center;
  gap: 0.2rem;
  background: var(--claret);
}

.clue {
  color: #12455c;
  font: 700 0.95rem / 1 var(--font-type);
  letter-spacing: 0.12em;
  overflow-wrap: anywhere;
}

.patience {
  display: flex;
  gap: 3px;
}

.patience i {
  width: 8px;
  height: 8px;
  border-radius: 0 60% 60%;
  background: #2b170626;
  rotate: 45deg;
}

.patience .is-burning {
  background: #b4440c;
}

.door {
  padding: 0.5rem 0.8rem 0;
}

h2 {
  margin: 0 0 0.2rem;
  color: var(--dim);
  font: 0.72rem var(--font-type);
  text-transform: uppercase;
}

ol {
  margin: 0;
  padding: 0;
  list-style: none;
}

li {
  display: flex;
  align-items: center;
  gap: 0.4rem;
  margin: 0;
  font: 1rem / 1.4 var(--font-heading);
  white-space: nowrap;
}

li + li {
  color: var(--dim);
}

li.is-regular {
  color: var(--rose);
  font-weight: 700;
}

li .critic {
  color: #cbb2ff;
  font-weight: 700;
}

@keyframes print {
  from { clip-path: inset(0 0 100%); }
  to { clip-path: inset(0); }
}

@media (max-width: 760px) {
  .rail {
    grid-template-columns: repeat(3, minmax(0, 1fr));
    column-gap: 0.35rem;
    padding: 0 0.35rem;
  }

  /* The heights are fixed, so that the keys don't shift under a finger as the tickets change. */
  .peg {
    height: 7.2rem;
  }

  .ticket {
    padding-inline: 0.4rem;
  }

  .top,
  .bottom {
    font: 0.68rem var(--font-sans);
    text-transform: none;
  }

  .craving {
    font-size: 1.05rem;
  }

  .clue {
    font-size: 0.8rem;
    letter-spacing: 0.08em;
  }

  .craving :global(svg),
  li:not(.is-regular) :global(svg) {
    display: none;
  }

  .door {
    grid-column: 1 / -1;
    height: 2.3rem;
    padding: 0 0.4rem;
  }

  h2 {
    margin: 0;
  }

  ol {
    display: flex;
    gap: 0 0.8rem;
    overflow-x: auto;
    scrollbar-width: none;
  }

  li {
    font-size: 0.85rem;
  }
}

@media (forced-colors: active) {
  .ticket[aria-pressed="true"] {
    --ground: Highlight;
    --mark: HighlightText;
    forced-color-adjust: none;
    background: var(--ground);
    color: var(--mark);
  }

  .ticket:focus-visible,
  .clue {
    outline-color: var(--mark);
    color: var(--mark);
  }

  .patience i {
    forced-color-adjust: none;
    border: 1px solid var(--mark);
    background: none;
  }

  .patience .is-burning {
    background: var(--mark);
  }
}
