.interior { fill: light-dark(#fbfdf4e6, #1d2c26e6); }
.margin { fill: none; stroke: var(--margin-color); }

.film, .piece, .mark, .sleeve, .joint { fill: none; vector-effect: non-scaling-stroke; }
.film { stroke: light-dark(#ffffffe6, #bfe3f566); stroke-width: 3px; stroke-linecap: round; }
.piece { stroke: var(--form); stroke-width: var(--pipe-width); }
.mark { stroke: var(--foreground); stroke-width: 1.25px; }
.sleeve { stroke: var(--foreground); stroke-width: calc(var(--pipe-width) + 2px); }
.joint { stroke: var(--foreground); stroke-width: 2.5px; }

@media print {
  .film { stroke: #9cc3dc; stroke-width: 1px; }
}
