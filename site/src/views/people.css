.arc, .sight, .glare, .eye, .leader, .name { vector-effect: non-scaling-stroke; }
.arc, .sight { fill: none; stroke: var(--person); stroke-linejoin: round; }
.arc { stroke-width: 1.8; stroke-dasharray: 6 4; }
.unmet, .glare { fill: none; stroke: var(--fail); stroke-width: 2.4; }
.leader { fill: none; stroke: var(--person); stroke-dasharray: 1 3; stroke-linecap: round; }
.eye { fill: white; stroke: var(--person); }
.name { fill: var(--person); stroke: var(--room); stroke-width: 3; paint-order: stroke; font-weight: 700; }
.name { text-anchor: end; }
.name.left-out { fill: var(--fail); }
.faint .arc, .faint .sight { stroke-opacity: 0.45; }
