.figure {
  --tint: color-mix(in srgb, var(--person) 45%, var(--room));
  fill: none;
  stroke: var(--tint);
  stroke-linecap: round;
  stroke-linejoin: round;
  opacity: 0.92;
}

.arm { stroke: var(--person); }
.head { fill: var(--tint); stroke: none; }
