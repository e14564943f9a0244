.side-view {
  display: block;
  width: 100%;
  border-radius: 8px;
  background: var(--room);
  touch-action: pan-y pinch-zoom;
  user-select: none;
}

.lineup {
  display: grid;
  grid-template-columns: repeat(auto-fit, minmax(5.6rem, 1fr));
  gap: 0.5rem;
  margin: 0;
  padding: 0;
  list-style: none;
}

.lineup li {
  width: 100%;
  max-width: 10rem;
  margin: 0 auto;
  color: var(--person);
  font-size: 0.85rem;
  font-weight: 650;
  text-align: center;
}

.lineup li.left-out { color: var(--fail); }
.lineup svg { display: block; width: 100%; border-radius: 8px; background: var(--room); }

select { max-width: 9rem; min-height: 2rem; padding-block: 0; }

.glass, .reflected, .lamp, .dimension { vector-effect: non-scaling-stroke; }

.slab { fill: var(--slab); }
.post { fill: var(--post); }
.hole { fill: var(--room); }
.shelf { fill: var(--shelf); }
.shelf.unmet { fill: var(--fail); }
.case { fill: var(--case); }
.glass { stroke: #38b6ff; stroke-width: 3; }
.glass.unmet { stroke: var(--fail); }

.lamp { fill: #ffd43b; stroke: var(--glare); stroke-width: 1.5; cursor: ew-resize; }
.hint { fill: var(--muted-foreground); font-size: 0.9em; text-anchor: middle; }
.incoming { fill: #ffd43b; fill-opacity: 0.17; }
.reflected { fill: #ffa41b; fill-opacity: 0.22; stroke: var(--glare); stroke-opacity: 0.5; }

.dimension { fill: none; stroke: var(--muted-foreground); stroke-opacity: 0.6; }
.measure { fill: var(--foreground); font-weight: 600; text-anchor: end; }

.key-eye { width: 0.6em; height: 0.6em; border: 1px solid; border-radius: 50%; }
.key-arc { border-top: 2px dashed; }
.key-sight { border-top: 1px solid; }
.key-light { height: 0.8em; background: #ffa41b66; }
.key-unmet { border-top: 3px solid var(--fail); }
