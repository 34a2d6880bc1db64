svg {
  --ink: light-dark(#33474f, #c9d6db);
  --deck: light-dark(#ded8cb, #24272a);
  --pipe-width: 6px;
  display: block;
  width: 100%;
  font-size: 16px;
  user-select: none;
}

.sketch {
  fill: none;
  stroke: var(--ink);
  stroke-width: 1.25px;
  stroke-dasharray: 3 4;
  vector-effect: non-scaling-stroke;
}

.replay { position: relative; }

.replay p {
  position: absolute;
  inset: auto 0.5rem 3%;
  margin: 0;
  font-size: clamp(0.75rem, 2vw, 1.125rem);
  font-weight: 600;
  text-align: center;
}

/* The picture shrinks on a phone, so its words grow to make up for that. */
@media screen and (max-width: 40rem) {
  svg { --pipe-width: 4px; font-size: 28px; }
}

@media print {
  svg { --deck: white; --pipe-width: 4px; }
  .sketch { display: none; }
}
