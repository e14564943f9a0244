.traveler { padding-inline-start: 0.6rem; border-inline-start: 4px solid var(--person); border-radius: 0; }
.identity { display: grid; grid-template-columns: minmax(0, 1fr) auto auto; gap: 0.4rem; }
.identity input { font-weight: 650; }
