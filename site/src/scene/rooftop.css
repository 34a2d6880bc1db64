.high-sky { stop-color: light-dark(#bcd9e4, #101d2b); }
.low-sky { stop-color: light-dark(#f1f3e6, #27394a); }
.far { fill: light-dark(#d0dfe0, #1f3041); }
.near { fill: light-dark(#bdd0d3, #192836); }
.window { fill: light-dark(#ffffff70, #f5d98a26); }
.rain { stroke: light-dark(#5f93ad55, #9cc3dc33); stroke-width: 1.2; stroke-linecap: round; }
.deck { fill: var(--deck); }
.deck-edge { fill: light-dark(#a59d8b, #4b5055); }

@media print {
  .backdrop, .deck { display: none; }
}
