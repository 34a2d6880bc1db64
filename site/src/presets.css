.presets { display: flex; gap: 0.125rem; }
button { gap: 0.375rem; padding-inline: 0.5rem; }
svg { width: 24px; height: 15px; fill: none; stroke: var(--primary-text); stroke-width: 110; stroke-linejoin: round; }

@media screen and (max-width: 40rem) {
  .presets { flex: 1; }
  button { flex: 1; flex-direction: column; gap: 0.125rem; height: auto; padding: 0.375rem 0; font-size: 0.75rem; }
}
