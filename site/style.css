@import "stet/look";

@palette { color: #2c7a4b }

:root {
  --radius: 10px;
  --margin-color: light-dark(#e8833a38, #e8a05a38);
  --aisle-color: light-dark(#6a9fd424, #8fc0f01c);
}

/* Each form has a color, which is the same in the picture, in the settings and on the sheet. */
.form-0 { --form: light-dark(#7b898f, #9aa8ae); }
.form-1 { --form: light-dark(#c2372f, #ff8a7e); }
.form-2 { --form: light-dark(#b45a06, #f7ab4d); }
.form-3 { --form: light-dark(#8445c0, #c9a0f5); }
.form-4 { --form: light-dark(#087a76, #4fd1c5); }
.form-5 { --form: light-dark(#2462c4, #7fb2ff); }
.form-6 { --form: light-dark(#b82f80, #f790c8); }
.form-7 { --form: light-dark(#63730d, #bdd158); }
.form-8 { --form: light-dark(#7d5236, #d4ab8c); }

.page { max-width: 84rem; margin-inline: auto; padding: 0.75rem 1.25rem 3rem; }

.masthead { display: flex; flex-wrap: wrap; align-items: center; gap: 0.5rem 0.75rem; margin-block-end: 0.75rem; }
.masthead hgroup { flex: 1 1 16rem; }
.masthead .actions { display: flex; gap: 0.25rem; margin-inline-start: auto; }
.masthead h1 { margin: 0; font-size: 1.25rem; line-height: 1.2; }
.masthead p { margin: 0; color: var(--muted-foreground); }

.bench { overflow: hidden; border: 1px solid var(--border); border-radius: var(--radius); background: var(--card); }

.workspace { display: grid; grid-template-columns: minmax(0, 1fr) 20rem; align-items: start; gap: 1.25rem; }
.toolbar { display: flex; flex-wrap: wrap; justify-content: space-between; gap: 0.5rem; padding: 0.5rem; }
.tools { display: flex; gap: 0.25rem; }

@media screen and (max-width: 62rem) {
  .workspace { grid-template-columns: minmax(0, 1fr); }
}

@media screen and (max-width: 40rem) {
  .page { padding-inline: 0.75rem; }
  .masthead p { display: none; }
  .masthead .actions { flex: 1; }
  .masthead .actions > :last-child { margin-inline-start: auto; }
  .bench { margin-inline: -0.75rem; border-inline: none; border-radius: 0; }
  .tools, .tools > * { flex: 1 1 100%; }
}

@media print {
  @page { margin: 12mm; }
  :root { --font-size: 11px; color-scheme: light; }
  .page { padding: 0 0.625rem; }
  .masthead :is(img, p, .actions), .toolbar, .workspace > aside, .toasts { display: none; }
  .workspace { display: block; }
  .bench { border: none; border-radius: 0; }
  .bench #scene { width: 76%; margin-inline: auto; }
}
