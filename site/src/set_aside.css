.shelf { padding: 0.75rem 1rem; border-block-start: 1px solid var(--border); }
h2 { margin: 0; color: var(--muted-foreground); font-size: 0.8125rem; font-weight: 400; }
ol { margin: 0; padding: 0; }
li { display: flex; align-items: center; gap: 0.5rem; margin: 0.25rem 0 0; }
span { flex: 1; }

@media print {
  .shelf { display: none; }
}
