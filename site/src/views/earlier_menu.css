.earlier { display: grid; grid-template-columns: minmax(0, 1fr) auto; }
.title { padding-block: 0.25rem; }
small { display: block; }
