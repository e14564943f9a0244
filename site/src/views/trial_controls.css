.slider {
  display: grid;
  grid-template-columns: 5.2rem minmax(0, 1fr) 4.4rem;
  gap: 0.5rem;
  align-items: center;
  min-height: 2rem;
  font-weight: 400;
}

.slider > * { grid-column: auto; }

/* It keeps room for the button, or a map that's below it would jump under the pointer. */
.use { flex-wrap: nowrap; min-height: 2.75rem; }
.use button { flex: none; }
.use small { line-height: 1.2; }

.badge { max-width: 100%; white-space: normal; }
.troubles { margin: 0; padding-inline-start: 1.1rem; }
.troubles:empty { display: none; }
strong { text-align: end; font-variant-numeric: tabular-nums; white-space: nowrap; }
