.edges { display: grid; gap: 0.5rem; }

ol {
  display: grid;
  gap: 0.35rem;
  margin: 0;
  padding: 0;
  counter-reset: edge;
}

ol:empty { display: none; }
li { display: flex; gap: 0.55rem; margin: 0; counter-increment: edge; }

li::before {
  content: counter(edge);
  flex: none;
  width: 1.3rem;
  height: 1.3rem;
  border-radius: 50%;
  background: var(--need);
  color: var(--card);
  font-size: 0.78rem;
  font-weight: 700;
  line-height: 1.3rem;
  text-align: center;
}
