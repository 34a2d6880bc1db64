.settings :global(fieldset) {
  display: grid;
  grid-template-columns: minmax(0, 1fr) minmax(0, 1fr);
  gap: 0.625rem 0.75rem;
  margin: 0 0 1.125rem;
  padding: 0;
  border: none;
}

.settings :global(legend) { margin-block-end: 0.375rem; padding: 0; font-weight: 650; }
.settings :global(label) { gap: 0.25rem; font-weight: 400; }
.settings :global(.whole-row) { grid-column: 1 / -1; column-gap: 0.5rem; }
.settings :global(.slider) { grid-column: 1 / -1; gap: 0; }
.settings :global(.slider > span) { display: flex; justify-content: space-between; }
.settings :global([role="tabpanel"]) { padding-block-start: 1rem; }

.key {
  display: grid;
  grid-template-columns: 1fr 1fr;
  gap: 0.25rem 0.75rem;
  margin: 0;
  padding: 0.75rem 0 0;
  border-block-start: 1px solid var(--border);
  color: var(--muted-foreground);
  font-size: 0.8125rem;
}

.key li { display: flex; align-items: center; gap: 0.5rem; margin: 0; }
.key li::before { content: ""; width: 1.5rem; }
.sketch-key::before { border-block-start: 2px dotted var(--foreground); }
.pipe-key::before { height: 5px; background: linear-gradient(90deg, #7b898f 45%, #2462c4 0); }
.margin-key::before { height: 12px; background: var(--margin-color); }
.aisle-key::before { height: 12px; background: var(--aisle-color); }

.joint-key::before {
  height: 14px;
  background:
    linear-gradient(var(--foreground) 0 0) center / 100% 6px no-repeat,
    linear-gradient(var(--foreground) 0 0) center / 2.5px 100% no-repeat;
}
