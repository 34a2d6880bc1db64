.aisle { fill: var(--aisle-color); }
.rack { fill: light-dark(#ffffff99, #ffffff0d); }
.frame { fill: none; stroke: light-dark(#66757c, #8b9aa1); }
.tray { fill: light-dark(#8a989e, #66757c); }

.green-leaf { --outer-leaves: #4c9f45; --heart: #a5d86e; }
.red-leaf { --outer-leaves: #94425a; --heart: #bfcf72; }
.outer-leaves { fill: var(--outer-leaves); }
.heart { fill: var(--heart); }

.limbs { fill: none; stroke: #c98f68; stroke-width: 4; stroke-linecap: round; stroke-linejoin: round; }
.face { fill: #c98f68; }
.shirt { fill: #e07a4f; }
.overalls { fill: #41658a; }
.boots { fill: light-dark(#2f4440, #6f8a84); }
.hat { fill: #dfb95c; }
