path,
.ripple {
  fill: none;
  stroke: white;
  stroke-width: 0.12;
  stroke-linejoin: round;
}

.routes {
  stroke: #b9c6ea;
  stroke-width: 0.1;
  opacity: 0.25;
}

.bounce {
  fill: white;
  stroke: var(--night);
  stroke-width: 0.12;
}

.ripple {
  opacity: 0;
  transform-box: fill-box;
  transform-origin: center;
}

@media (prefers-reduced-motion: no-preference) {
  .ripple {
    animation: ripple 0.7s ease-out;
  }
}

@keyframes ripple {
  from {
    opacity: 1;
  }

  to {
    transform: scale(2.4);
  }
}
