.script {
  font: 22.5px var(--font-arabic);
  fill: var(--ink);
  text-anchor: middle;
  direction: rtl;
}

.rosette { fill: var(--ink); }
.rosette path { fill: none; stroke: var(--ink); stroke-width: 1.1; }
.rosette text { font-family: var(--font-arabic); text-anchor: middle; dominant-baseline: central; }

.caption {
  font: 4.2px var(--font-sans);
  fill: var(--faded-ink);
  text-anchor: middle;
}

.gap { fill: var(--turquoise); font-weight: 600; }

.block {
  fill: rgb(120 90 40 / 0.07);
  stroke: rgb(120 90 40 / 0.4);
  stroke-width: 0.25;
}

.guessed .block { fill: none; stroke-dasharray: 1.2 1.2; }
.alternate .block { fill: rgb(20 110 125 / 0.11); stroke: var(--turquoise); }
.alternate .caption { fill: var(--turquoise); font-weight: 600; }

.stretch rect { fill: rgb(226 168 38 / 0.3); }
.stretch .stroke { fill: var(--ink); }
.stretch .dots { fill: var(--gold); }
.stretch .caption { fill: var(--gold); font-weight: 700; }

.stacked rect { fill: rgb(190 45 30 / 0.16); stroke: var(--red); stroke-width: 0.4; stroke-dasharray: 1.5 1; }
.stacked .dots, .stacked .caption { fill: var(--red); }

.shortfall .dots { fill: none; stroke: var(--red); stroke-width: 0.45; }
.overrun { fill: rgb(190 45 30 / 0.25); }
.tie { fill: none; stroke: var(--turquoise); stroke-width: 0.8; stroke-linecap: round; }
