.sheet { display: grid; grid-template-columns: minmax(0, 1fr); gap: 1rem; margin-block-start: 2rem; }
h2, h3, h4, p { margin: 0; }
h2 { font-size: 1.45em; }
h3 { font-size: 1.1em; }
hgroup p { margin-block-start: 0.25rem; color: var(--muted-foreground); }

.tables { display: grid; grid-template-columns: minmax(0, 7fr) minmax(0, 6fr); gap: 1.5rem 2rem; }
#pieces, #order, #deck, #cover { display: grid; grid-template-columns: minmax(0, 1fr); align-content: start; gap: 0.5rem; }
#order { margin-block-end: 1.5rem; }
#order :global(:is(td, th):nth-child(2)) { padding-inline-start: 1.5em; white-space: pre-line; }
#cover { margin-block-start: 1.5rem; }
.section { display: grid; grid-template-columns: minmax(0, 1fr); gap: 0.25rem; break-inside: avoid; }
.section + .section { margin-block-start: 0.75em; }
h4 { font-size: 1em; }
.total { font-weight: 600; }

.piece-name { display: inline-flex; align-items: center; gap: 0.5em; color: var(--muted-foreground); }
.piece-name::before { content: ""; width: 0.9em; border-block-start: 0.4em solid var(--form); }
.is-bend { color: var(--foreground); font-weight: 600; }

@media screen and (max-width: 62rem) {
  .tables { grid-template-columns: minmax(0, 1fr); }
}

.sheet :global(:is(td, th)) { height: auto; padding-block: 0.375rem; }

@media screen and (max-width: 40rem) {
  .sheet :global(:is(td, th)) { padding-inline: 0.25rem; font-size: 0.8125rem; }
}

@media print {
  .sheet { gap: 0.5rem; margin-block-start: 0.5rem; }
  .tables { gap: 1.25rem; }
  .piece-name { print-color-adjust: exact; }
  .sheet :global(:is(td, th)) { padding: 0.125rem 0.25rem; }
}
