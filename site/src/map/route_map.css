figure {
  --water: light-dark(#c5dfe8, #1b3039);
  --land: light-dark(#f1f3df, #272c22);
  margin: 0;
  overflow: hidden;
  border: 1px solid var(--border);
  border-radius: var(--radius);
  background: var(--card);
}

@media (min-width: 72rem) {
  figure { position: sticky; top: 1rem }
}

figcaption { --gap: 1.25rem; margin: 0; padding: 0.6rem 1rem }
svg { display: block; width: 100% }
text { font-size: 13px; font-weight: 600; text-anchor: middle; dominant-baseline: central }
marker { fill: var(--foreground) }

.field { fill: var(--land) }
.furrow { fill: light-dark(#eaefd5, #2a3125) }
.land { stroke: light-dark(#f3e7c3, #3d3a2a); stroke-width: 6; stroke-linejoin: round }
.water, .river { fill: var(--water); stroke: var(--water); stroke-width: 3.5; stroke-linejoin: round }
.river { fill: none }

.trip { transition: opacity 150ms }
.trip.faded { opacity: 0.2 }
.trip line { stroke: var(--foreground); stroke-width: 2 }
.trip circle { fill: var(--foreground) }
.trip text { fill: var(--background); font-size: 11px }

.pin circle { fill: var(--tone); stroke: var(--card); stroke-width: 2 }
.pin text { fill: var(--foreground); stroke: var(--land); stroke-width: 3; stroke-linejoin: round; paint-order: stroke }
