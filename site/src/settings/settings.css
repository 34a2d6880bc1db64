.settings :global(fieldset) {
  display: grid;
  grid-template-columns: minmax(0, 1fr) minmax(0, 1fr);
  gap: 0.625rem 0.75rem;
  margin: 0 0 1.125rem;
  padding: 0;
  border: none;
}

.settings :global(legend) { margin-block-end: 0.375rem; padding: 0; font-weight: 650; }
.settings :global(label) { gap: 0.25rem; font-weight: 400; }
.settings :global(.whole-row) { grid-column: 1 / -1; column-gap: 0.5rem; }
.settings :global(.slider) { grid-column: 1 / -1; gap: 0; }
.settings :global(.slider > span) { display: flex; justify-content: space-between; }
.settings :global([role="tabpanel"]) { padding-block-start: 1rem; }
