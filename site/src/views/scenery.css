.town-light {
  fill: #ffd77a;
  filter: drop-shadow(0 0 3px #ffab3d);
  animation: switch-on 0.2s backwards;
}

@keyframes switch-on {
  from { opacity: 0; }
}
