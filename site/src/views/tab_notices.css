.tab-notice { display: flex; flex-wrap: wrap; gap: 0.5rem; align-items: center; }
p { flex: 1 1 18rem; margin: 0; font-size: 1.1rem; font-weight: 600; }
