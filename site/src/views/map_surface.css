.map { display: block; width: 100%; overflow: visible; cursor: crosshair; user-select: none; }
