@import "stet/look";

@palette { color: #1f4e8c; gray: cool }

:root {
  --font-size: 14px;
  --panel-radius: 12px;
  --pass: light-dark(#0d7a46, #4fd394);
  --fail: light-dark(#c22c2c, #ff8b80);
}

body { background: light-dark(#eff2f6, #0c0f14); }

.page {
  display: grid;
  gap: 1rem;
  max-width: 108rem;
  margin-inline: auto;
  padding: 1rem 1.25rem 2rem;
}

.masthead {
  grid-column: 1 / -1;
  display: flex;
  flex-wrap: wrap;
  gap: 0.75rem 2rem;
  align-items: center;
  justify-content: space-between;
}

.masthead hgroup { padding-inline-start: 0.8rem; border-inline-start: 6px solid #f7c325; }
.masthead h1 { margin: 0; font-size: 1.5rem; }
.masthead p { margin: 0; }
.results { display: grid; grid-template-columns: minmax(0, 1fr); gap: 1rem; align-content: start; }

@media print {
  .screen-only { display: none; }
}
