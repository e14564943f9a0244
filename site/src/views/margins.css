strong { color: var(--person); }
.badge { white-space: normal; }
.margin { display: inline-flex; gap: 0.35rem; align-items: center; font-variant-numeric: tabular-nums; }
.margin :global(svg) { color: var(--pass); }
.unmet, .unmet :global(svg) { color: var(--fail); font-weight: 650; }
