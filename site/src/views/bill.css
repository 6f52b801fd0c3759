.bill {
  min-width: 0;
  padding: 0.7rem 1rem 1.4rem;
  background: var(--paper);
  mask: conic-gradient(from -45deg at bottom, #0000, #000 1deg 89deg, #0000 90deg) 50% 0 / 14px calc(100% + 1px);
}

.bill :global(:is(div, table, thead, tr, th, td)) {
  height: auto;
  border: 0;
  border-radius: 0;
  background: none;
  box-shadow: none;
  color: var(--ink);
}

.bill :global(:is(th, td)) {
  padding: 0.22rem 0.5rem;
  border-bottom: 1px dotted #2b170640;
  font: 1.02rem / 1.15 var(--font-heading);
  white-space: normal;
}

.bill :global(thead th) {
  border-bottom: 1px solid var(--ink);
  font: 0.72rem / 1.6 var(--font-type);
  text-transform: uppercase;
}

.is-dish,
.is-coins {
  font-weight: 700;
}

.is-chef_dish,
.is-chef_coins {
  color: #6b5033;
}

.is-regular.is-ticket {
  padding: 0 0.25em;
  border-radius: 3px;
  background: var(--claret);
  color: #fff4da;
  white-space: nowrap;
}

.chef-moves {
  display: inline-block;
  width: 15ch;
  color: #12455c;
  font: 0.75rem var(--font-type);
  white-space: nowrap;
}

.is-unpaid:is(.is-dish, .is-coins) {
  color: #9c2a17;
  font-style: italic;
  font-weight: 400;
}

.is-ahead:is(.is-dish, .is-coins) {
  color: #23611f;
}

@media (max-width: 640px) {
  .bill {
    padding-inline: 0.3rem;
  }

  .bill :global(:is(th, td)) {
    padding-inline: 0.2rem;
    font-size: 0.85rem;
  }

  .bill :global(thead th) {
    font: 0.65rem var(--font-sans);
  }

  .chef-moves {
    display: block;
    width: auto;
    font: 0.7rem var(--font-sans);
  }
}
