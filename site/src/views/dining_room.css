/* The columns match the ticket rail's, so that each ticket hangs under its table. */
.room {
  display: grid;
  flex: 1 1 0;
  grid-template: minmax(0, 1fr) / repeat(4, minmax(0, 1fr));
  column-gap: 1.5rem;
  min-height: 7.5rem;
  max-height: 17rem;
  padding: 0.5rem max(1rem, 50vw - 34rem) 0;
  background:
    linear-gradient(var(--night), transparent 45%),
    linear-gradient(transparent 68%, #3a2418 68% 70%, #1c110d 70%),
    repeating-linear-gradient(90deg, #261713 0 22px, #2b1a15 22px 44px);
}

/* A club's room gives up some height to the bookings. */
.room.is-club {
  min-height: 5rem;
}

.bay,
.doorway {
  width: 100%;
  max-width: none;
  height: 100%;
}

.bay {
  overflow: visible;
}

.bay:not(.is-empty) {
  cursor: pointer;
}

.cloth {
  transition: filter 1s 1s;
}

.is-empty .cloth,
.is-empty .wax {
  filter: brightness(0.45);
}

.wax,
.wick,
.glow,
.waiting {
  transition: all 0.7s;
}

.glow {
  pointer-events: none;
  animation: glimmer 1.7s ease-in-out infinite alternate;
}

.flame {
  animation: flicker 0.9s ease-in-out infinite alternate;
}

.bay:nth-of-type(odd) .flame {
  animation-duration: 1.15s;
}

.smoke {
  fill: none;
  stroke: #b39c8366;
  stroke-width: 1.5;
}

.leaving {
  animation: leave 0.45s 1.1s forwards;
}

.is-newcomer {
  animation: arrive 0.45s 1.4s backwards;
}

.meal {
  color: #8e2417;
  animation: land 1.5s forwards;
}

.payment {
  fill: var(--amber);
  stroke: var(--night);
  stroke-width: 5;
  font: 700 34px var(--font-heading);
  paint-order: stroke;
  text-anchor: middle;
  animation: float 1.8s ease-out forwards;
}

@keyframes flicker {
  0% { transform: skewX(-5deg) scaleY(1); }
  45% { transform: skewX(3deg) scaleY(1.12); }
  100% { transform: skewX(-1deg) scaleY(0.92); }
}

@keyframes glimmer {
  to { opacity: 0.82; }
}

@keyframes leave {
  to { opacity: 0; translate: -30px 0; }
}

@keyframes arrive {
  from { opacity: 0; translate: 30px 0; }
}

@keyframes land {
  0% { opacity: 0; translate: 0 40px; }
  15%, 80% { opacity: 1; translate: 0 0; }
  100% { opacity: 0; }
}

@keyframes float {
  60% { opacity: 1; }
  100% { opacity: 0; translate: 0 -40px; }
}

@media (max-width: 760px) {
  .room {
    flex: none;
    grid-template-columns: repeat(3, minmax(0, 1fr));
    column-gap: 0.35rem;
    height: clamp(5rem, 100dvh - 40rem, 32vw);
    min-height: 0;
    padding-inline: 0.35rem;
  }

  .room.is-club {
    height: clamp(5rem, 100dvh - 45rem, 32vw);
  }

  .doorway {
    display: none;
  }
}
