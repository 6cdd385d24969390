.sheet > svg { display: block; }
.window { overflow: hidden; }

text { font: 2.8px var(--font-sans); fill: #333; }
.end { text-anchor: end; }
.missed, .guess-count { fill: var(--red); }
.name, .missed, .guess-count { font-weight: 700; }

/* Where a note has to stand inside the margin, this keeps the ruling off its letters. */
.missed, .spare { stroke: #fff; stroke-width: 0.6; stroke-linejoin: round; paint-order: stroke; }

.margins, .baseline, .bar, .seam { fill: none; stroke: #000; }
.baseline, .bar { stroke-width: 0.25; }
.seam { stroke: #2a62b8; stroke-width: 0.25; stroke-dasharray: 3 2; }

/* The type only says which word goes where, so it's pale enough to write over. */
.ruling { --ink: #c4bdb0; }
.no-letters .ruling { --ink: transparent; }
.ruling :global(.block) { fill: none; }

@media screen {
  .sheets { display: grid; grid-template-columns: repeat(var(--columns), minmax(0, 1fr)); gap: 0.6rem; direction: rtl; }
  .sheet { padding: 3.4%; direction: ltr; background: #fff; box-shadow: 0 1px 2px rgb(0 0 0 / 0.2), 0 6px 20px rgb(0 0 0 / 0.1); }
  .sheet > svg { width: 100%; height: auto; }
}

@media print {
  .sheet { break-inside: avoid; }
  .sheet + .sheet { break-before: page; }
  .sheet > svg { max-width: none; }
}
