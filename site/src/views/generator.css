.cables {
  position: absolute;
  width: 100%;
  height: 100%;
  overflow: visible;
  pointer-events: none;
}

.cables path {
  fill: none;
  stroke-linecap: round;
  vector-effect: non-scaling-stroke;
  transition: d 0.3s ease-out, stroke 0.3s;
}

.cable {
  stroke: #94502a;
  stroke-width: 4;
}

.cable.has-moved {
  stroke: #3d92b0;
}

.current {
  stroke: #ffd98f;
  stroke-width: 2;
  stroke-dasharray: 1 39;
  animation: flow 1.2s linear infinite;
}

.plug {
  position: absolute;
  width: 18px;
  height: 12px;
  border-top: 3px solid #ffe7b3;
  border-radius: 2px 2px 7px 7px;
  background: #7a3818;
  box-shadow: 0 1px 3px #000;
  translate: -50% -40%;
  pointer-events: none;
  transition: left 0.3s ease-out, top 0.3s ease-out, background 0.3s;
}

.plug.has-moved {
  background: #2b9bc4;
}

.cables.is-dragging path,
.plug.is-dragging {
  transition: none;
}

.bench {
  position: absolute;
  inset: 81% 0 0;
  display: grid;
  grid-template-columns: 1fr auto 1fr;
  align-items: end;
  justify-items: center;
}

.bench button {
  padding-inline: 0.5rem;
  border: 1px solid var(--edge);
  background: #241712;
  color: var(--cream);
}

.bench button:disabled {
  color: #7c6c60;
  opacity: 1;
}

.bench button[aria-pressed="true"] {
  border-color: var(--spark);
  color: var(--spark);
}

.generator {
  display: flex;
  align-items: center;
  align-self: stretch;
  justify-content: center;
  gap: 0.6rem;
  width: clamp(8rem, 22vw, 11.5rem);
  border-top: 4px solid #b98d4a;
  border-radius: 0.4rem 0.4rem 0.7rem 0.7rem;
  background: linear-gradient(#8a2c1c, #52170e);
  box-shadow: 0 3px 8px #000;
}

.flywheel {
  width: 1.9rem;
  height: 1.9rem;
  animation: spin 1.6s linear infinite;
}

.dial {
  display: grid;
  justify-items: center;
  gap: 0.2rem;
  font-size: 0.8rem;
  font-weight: 600;
  line-height: 1;
}

.lamps {
  display: flex;
  gap: 0.45rem;
}

.lamps i {
  width: 1.3rem;
  height: 0.55rem;
  border-radius: 1rem;
  background: #220a06;
  transition: background 0.3s, box-shadow 0.3s;
}

.lamps .is-on {
  background: var(--spark);
  box-shadow: 0 0 0.6rem var(--spark);
}

@keyframes flow {
  to { stroke-dashoffset: -40; }
}

@keyframes spin {
  to { rotate: 1turn; }
}

@media (max-width: 400px) {
  .bench button {
    gap: 0.25rem;
    padding-inline: 0.35rem;
    font-size: 0.78rem;
  }
}

@media (forced-colors: active) {
  .plug {
    forced-color-adjust: none;
  }

  .lamps i {
    border: 1px solid;
  }

  .lamps .is-on {
    background: var(--mark);
  }
}
