.slider {
  grid-template-columns: 5.2rem minmax(0, 1fr) 4.4rem;
  gap: 0.5rem;
  align-items: center;
  min-height: 2rem;
  font-weight: 400;
}

strong { text-align: end; font-variant-numeric: tabular-nums; white-space: nowrap; }
