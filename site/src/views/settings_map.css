/* If this wrapped, the map would jump under the pointer when its hint gave way to the button. */
.panel > header { flex-wrap: nowrap; white-space: nowrap; }

text { fill: var(--muted-foreground); font-size: 13px; text-anchor: middle; }
.height-tick { text-anchor: end; }
.rule { fill: none; stroke: var(--border); }

.stripe { fill: color-mix(in srgb, var(--need) 50%, var(--card)); }
:is(.zone, .zone-key).need-reach { fill: url(#stripes-reach); }
:is(.zone, .zone-key).need-sight { fill: url(#stripes-sight); }
:is(.zone, .zone-key).need-glare { fill: url(#stripes-glare); }
:is(.zone, .zone-key).need-shelf { fill: url(#stripes-shelf); }
:is(.zone, .zone-key).need-room { fill: color-mix(in srgb, var(--need) 35%, var(--card)); }
.outline { fill: none; stroke: color-mix(in srgb, var(--need) 60%, var(--card)); stroke-width: 1.2; }
.shaded, .key-shaded { --shade: var(--suits-all); }
.partial { --shade: var(--suits-some); }
.shaded { fill: var(--shade); }
.edge { fill: none; stroke: var(--need); stroke-width: 3; stroke-linecap: round; }
.edge-number circle { fill: var(--need); }
.edge-number text { fill: var(--card); font-size: 12px; font-weight: 700; }

.dot { fill: var(--card); stroke: var(--muted-foreground); }
.dot.passes { fill: var(--foreground); stroke: var(--foreground); }

/* They fade as a group, so the shading shows through even where they touch. */
.specks { opacity: 0.55; }
.specks .dot { fill: var(--muted-foreground); stroke: none; }
.specks .dot.passes { fill: var(--foreground); stroke: var(--foreground); stroke-width: 0.6; }

.cursor { fill: none; stroke: var(--foreground); stroke-width: 2; }
.star { fill: var(--foreground); stroke: var(--card); stroke-linejoin: round; }
.kiosk-mark rect { fill: none; stroke: var(--foreground); stroke-width: 2.5; }

.kiosk-mark text {
  fill: var(--foreground);
  stroke: var(--card);
  stroke-width: 4;
  paint-order: stroke;
  font-size: 16px;
  font-weight: 700;
}

.legend + .legend { margin-top: -0.45rem; }
.key-shaded { height: 0.9em; background: var(--shade); }
.key-dot { width: 0.7em; height: 0.7em; border: 1px solid; border-radius: 50%; }
.key-dot.speck { width: 3px; height: 3px; background: currentColor; }
.key-kiosk { width: 0.9em; height: 0.9em; border: 2px solid var(--foreground); }
.key-zone { width: 24px; height: 16px; outline: 1px solid var(--border); }

@media (max-width: 30rem) {
  text { font-size: 14.5px; }
}
