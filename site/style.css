@import "stet/look";

@palette { color: #146e7d; gray: warm }

/* Many fonts lack the verse stop. fonts/make_verse_stop.py writes this one, which has nothing else. */
@font-face { font-family: "Verse Stop"; src: url(./fonts/verse-stop.ttf); unicode-range: U+6DD; }

body, bdi { font-family: "Verse Stop", var(--font-sans); }

:root {
  --font-heading: "Iowan Old Style", "Palatino Linotype", Palatino, Georgia, "Liberation Serif", serif;
  --font-arabic: "Verse Stop", Amiri, "Scheherazade New", "Noto Naskh Arabic", "Geeza Pro", "Times New Roman", "DejaVu Sans", serif;

  /* The paper and what's written on it look the same by day and by night. */
  --paper: #f6ecd2;
  --ink: #231a12;
  --faded-ink: #75623f;
  --gold: #8d6205;
  --turquoise: #12646f;
  --red: #b32b1b;
}

@media screen {
  .print-only { display: none; }
  html, body { background: light-dark(#efe9dd, #191613); }
}

.app { max-width: 100rem; margin-inline: auto; padding: 0 1.5rem 2rem; }

.masthead { display: flex; flex-wrap: wrap; align-items: center; gap: 0.5rem 1rem; padding-block: 1rem; }
.masthead h1 { display: flex; align-items: center; gap: 0.6rem; margin: 0; font-size: 1.45rem; }
.emblem { width: 1.6rem; fill: light-dark(#b32b1b, #e0705f); }

.workspace { display: grid; grid-template-columns: minmax(0, 1fr) 23rem; gap: 1.5rem; align-items: start; }
.workspace > section { --gap: 0.7rem; }
.workspace > aside { padding: 1rem; }
.workspace > aside > * { flex-shrink: 0; }
.workspace [role="tab"] { flex: 1; justify-content: center; }
.workspace [role="tabpanel"] { --gap: 0.75rem; padding: 0; }
.workspace h3 { margin: 0; font-size: 0.95rem; }
.disclosure { align-self: start; justify-self: start; }
.measurements { padding-inline: 1rem; border-radius: var(--radius); background: var(--background); }
.hint { margin: 0; font-size: 0.85rem; color: var(--muted-foreground); }
.fields { display: grid; grid-auto-flow: column; grid-auto-columns: minmax(0, 1fr); gap: 0.6rem; }

/* The table's columns are narrow, so its text wraps and isn't cut off. On a smaller screen, rows are cards. */
@media print, (width > 48rem) {
  .measurements :is(th, td) { padding: 0.25rem 0.375rem; overflow-wrap: anywhere; }
  .measurements :is(th, td, th *) { white-space: normal; }
  .measurements :is(th, td):is(:nth-child(3), :last-child) { padding-inline-start: 0.875rem; }
}

@media screen and (min-width: 961px) {
  .workspace > aside { position: sticky; top: 0.75rem; max-height: calc(100dvh - 5.25rem); overflow-y: auto; }
}

@media screen and (max-width: 960px) {
  .workspace { grid-template-columns: minmax(0, 1fr); }
}

@media screen and (max-width: 640px) {
  .app { padding-inline: 0.6rem; }
  .masthead h1 { font-size: 1.2rem; }
}

/* rules/sheets.stet allows for the same margin. */
@page a4 { size: A4 landscape; margin: 10mm; }
@page a3 { size: A3 landscape; margin: 10mm; }
@page letter { size: letter landscape; margin: 10mm; }

@media print {
  body { margin: 0; }
  body:has(.paper-a4) { page: a4; }
  body:has(.paper-a3) { page: a3; }
  body:has(.paper-letter) { page: letter; }

  .app, .workspace { display: block; max-width: none; padding: 0; }
  .app > :not(.workspace), .workspace > aside { display: none; }
}
