#keyboard {
  position: relative;
  height: clamp(14rem, 33dvh, 18rem);
  user-select: none;
  -webkit-user-select: none;
}

/* A button fills its whole cell, so that a finger can't fall between two keys. */
.key {
  position: absolute;
  display: grid;
  place-items: stretch;
  justify-content: stretch;
  width: 10%;
  height: 25%;
  min-height: 0;
  padding: 2px min(0.7%, 5px) 12px;
  background: none;
  cursor: pointer;
  /* The browser may scroll, but taps are lost if it takes thumbs for a pinch or a sideways swipe. */
  touch-action: pan-y;
  -webkit-tap-highlight-color: transparent;
}

.cap {
  display: grid;
  place-items: center;
  border: 1px solid #3b2a21;
  border-radius: 0.55rem;
  background: #150e0bc4;
  box-shadow: 0 3px #0a0605;
  color: #8f7c6c;
  font: 700 1.35rem var(--font-type);
  transition: background 0.35s, color 0.35s, box-shadow 0.35s, filter 0.2s, translate 0.08s;
}

.key:active .cap {
  translate: 0 2px;
}

.key.is-lit {
  touch-action: none;
}

.is-lit .cap {
  border-color: #ffe7b3;
  background: radial-gradient(at 50% 30%, #fff0c7, transparent 85%) #f7b042;
  box-shadow: 0 3px #96560f, 0 0 1.4rem #ff9d2e80;
  color: var(--ink);
}

.is-moving .key:not(.is-offered, .is-picked) .cap {
  filter: brightness(0.62);
}

.is-offered .cap {
  outline: 2px dashed var(--spark);
  outline-offset: 1px;
}

.is-offered:not(.is-lit) .cap {
  outline: 1px dashed #8fe3ff80;
  outline-offset: -1px;
  color: var(--cream);
}

.is-picked .cap {
  outline: 3px solid var(--spark);
  outline-offset: 1px;
  translate: 0 -3px;
}

.is-picked:not(.is-lit) .cap {
  color: var(--spark);
}

.erase {
  top: 50%;
  left: 82%;
  width: 16%;
}

.erase .cap {
  background: #38271f;
  color: var(--cream);
}

@media (forced-colors: active) {
  .key {
    border: 0;
  }

  #keyboard .cap {
    forced-color-adjust: none;
    border-color: var(--mark);
    background: var(--ground);
    box-shadow: none;
    color: var(--mark);
    filter: none;
  }

  #keyboard .is-lit .cap {
    background: var(--mark);
    color: var(--ground);
  }

  #keyboard .is-offered .cap {
    outline: 3px dashed;
    outline-offset: -6px;
  }

  #keyboard .is-picked .cap {
    outline: 3px solid Highlight;
    outline-offset: 1px;
  }
}
