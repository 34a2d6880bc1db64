.strip { overflow-x: auto; }
svg { display: block; width: 100%; }

rect, circle { fill: var(--form); }
path { fill: none; stroke: var(--foreground); stroke-width: 0.75; }
text { font-size: 12px; text-anchor: middle; dominant-baseline: central; }
.sleeve { stroke-width: 7; }
.joint { stroke-width: 2.5; }
.section-name { fill: var(--foreground); font-weight: 600; }
.bend { fill: var(--background); font-weight: 600; }
.mark { fill: var(--foreground); stroke: var(--background); stroke-width: 4; paint-order: stroke; }

@media screen {
  svg { min-width: 50rem; }
}
