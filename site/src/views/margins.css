strong { color: var(--person); }
small { display: block; }
.margin { display: inline-flex; gap: 0.35rem; align-items: center; vertical-align: middle; }
.margin :global(svg) { color: var(--pass); }
.unmet, .unmet :global(svg) { color: var(--fail); font-weight: 650; }
