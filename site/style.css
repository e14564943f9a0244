@import "stet/look";

@palette { color: #1f4e8c; gray: cool }

:root {
  --font-size: 14px;
  --panel-radius: 12px;
  --pass: light-dark(#0d7a46, #4fd394);
  --fail: light-dark(#c22c2c, #ff8b80);
  --glare: light-dark(#b86e00, #f5b638);

  /* The drawings' colors. In a view's own sheet, light-dark() would send the page tests to Chromium. */
  --room: light-dark(#f6f9fc, #121821);
  --slab: light-dark(#dbe2ea, #28313d);
  --post: light-dark(#aab5c2, #566273);
  --shelf: light-dark(#66748a, #93a0b2);
  --case: light-dark(#1d2733, #c9d2de);
  --suits-all: light-dark(#74dba3, #1f8554);
  --suits-some: light-dark(#a8e6c4, #24604a);
}

.need-reach { --need: light-dark(#c8326b, #ff85b1); }
.need-sight { --need: light-dark(#1c6fd1, #6fb4ff); }
.need-glare { --need: var(--glare); }
.need-shelf { --need: light-dark(#4a5666, #aab5c2); }
.need-room { --need: light-dark(#7048e8, #b197fc); }

/* views/colors.stet counts these. */
.person-0 { --person: light-dark(#0b7285, #4cc9dd); }
.person-1 { --person: light-dark(#9c36b5, #dd96f0); }
.person-2 { --person: light-dark(#364fc7, #91a7ff); }
.person-3 { --person: light-dark(#5c7a0d, #a9d44b); }
.person-4 { --person: light-dark(#8a5a2b, #d9ab7a); }
.person-5 { --person: light-dark(#495663, #b4bfca); }

body { background: light-dark(#eff2f6, #0c0f14); }

@media screen {
  html {
    /* holding.stet sets these, when it has to scroll past an end of the page. */
    padding-block: var(--room-above, 0) var(--room-below, 0);

    /* A scroll bar that came with a longer verdict would push the map aside. */
    overflow-y: scroll;
  }
}

.page {
  display: grid;
  gap: 1rem;
  max-width: 108rem;
  margin-inline: auto;
  padding: 1rem 1.25rem 2rem;
}

.masthead {
  grid-column: 1 / -1;
  display: flex;
  flex-wrap: wrap;
  gap: 0.75rem 2rem;
  align-items: center;
  justify-content: space-between;
}

.masthead hgroup { padding-inline-start: 0.8rem; border-inline-start: 6px solid #f7c325; }
.masthead h1 { margin: 0; font-size: 1.5rem; }
.masthead p { margin: 0; }

.results {
  display: grid;
  grid-template-columns: minmax(0, 1fr);
  gap: 1rem;
  align-content: start;
  overflow-wrap: anywhere;
}

.pictures {
  display: grid;
  grid-template-columns: repeat(auto-fit, minmax(min(20rem, 100%), 1fr));
  gap: 1rem;
}

.panel {
  display: grid;
  grid-template-columns: minmax(0, 1fr);
  gap: 0.65rem;
  align-content: start;
  padding: 0.85rem 1rem 1rem;
  border: 1px solid var(--border);
  border-radius: var(--panel-radius);
  background: var(--card);
}

.panel > header {
  display: flex;
  flex-wrap: wrap;
  gap: 0.5rem 1rem;
  align-items: center;
  justify-content: space-between;
  min-height: 2rem;
}

.panel h2 { margin: 0; font-size: 1.05rem; }
.panel h3 { margin: 0; font-size: 0.9rem; }
.panel p { margin: 0; }

.legend {
  display: flex;
  flex-wrap: wrap;
  gap: 0.2rem 0.9rem;
  margin: 0;
  padding: 0;
  color: var(--muted-foreground);
  font-size: 0.78rem;
}

.legend li { display: flex; gap: 0.4em; align-items: center; margin: 0; }
.legend :where(i) { width: 1.3em; }

.inputs { gap: 1rem; align-self: start; }

.fields {
  display: grid;
  grid-template-columns: repeat(3, minmax(0, 1fr));
  gap: 0.4rem 0.5rem;
  align-items: start;
  margin: 0;
  padding: 0;
  border: 0;
}

.fields legend { margin-bottom: 0.3rem; padding: 0; font-weight: 650; }
.fields label { gap: 0.15rem; font-size: 0.78rem; font-weight: 400; }
.fields input { min-width: 0; width: 100%; font-variant-numeric: tabular-nums; }
.fields .input:has([aria-invalid="true"]) { border-color: var(--fail); }
.fields small { display: block; font-size: 0.75rem; line-height: 1.35; }
.fields > small { color: var(--muted-foreground); }
.fields > small, .whole-row { grid-column: 1 / -1; }

@media screen and (min-width: 52rem) {
  .page { grid-template-columns: 21.5rem minmax(0, 1fr); }
  .inputs { grid-area: 2 / 1; }
  .jump { display: none; }
}

@media print {
  .screen-only, .jump { display: none; }
}
