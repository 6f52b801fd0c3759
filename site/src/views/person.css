.eyes {
  animation: shut-eyes 5s infinite;
}

.pearls {
  fill: none;
  stroke: #fffaf0;
  stroke-width: 4;
  stroke-linecap: round;
  stroke-dasharray: 0 4.5;
}

.is-worried {
  animation: fidget 1.4s ease-in-out infinite alternate;
}

.is-delighted {
  animation: bounce 0.3s ease-out 4 alternate;
}

@keyframes shut-eyes {
  0%, 95%, 100% { scale: 1 1; }
  97% { scale: 1 0.1; }
}

@keyframes fidget {
  from { translate: -1.5px 0; }
  to { translate: 1.5px 0; }
}

@keyframes bounce {
  to { translate: 0 -5px; }
}
