.map { display: block; width: 100%; overflow: visible; cursor: crosshair; user-select: none; }

/* Only a pointer gives it the focus, and it takes no keys. */
.map:focus { outline: none; }
