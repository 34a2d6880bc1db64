.figures { display: grid; padding: 0.75rem 1rem; border-block-start: 1px solid var(--border); }

dl { display: grid; grid-template-columns: repeat(4, 1fr); gap: 0.75rem 1rem; margin: 0; }
dd { margin: 0; }
dt, .note { color: var(--muted-foreground); font-size: 0.8125rem; }
.value { font-size: 1.625rem; font-weight: 650; line-height: 1.2; font-variant-numeric: tabular-nums; }
.figure:first-child .value { color: var(--primary-text); }

[role="status"] > .alert { margin-block-start: 0.75rem; }

@media screen and (max-width: 40rem) {
  dl { grid-template-columns: 1fr 1fr; }
}

@media print {
  .figures { padding: 0.5rem 0; border-block-end: 1px solid var(--border); }
  .value { font-size: 1.125rem; }
  .on-sheet-too { display: none; }
}
