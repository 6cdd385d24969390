.verdict { display: flex; flex-wrap: wrap; align-items: baseline; gap: 0.25rem 0.75rem; }
.verdict h2 { margin: 0; font-size: 1.35rem; }

.paper { container-type: inline-size; border-radius: 4px; box-shadow: 0 1px 2px rgb(60 40 10 / 0.2), 0 8px 28px rgb(60 40 10 / 0.16); }

.paper :global(:has(> [aria-label="Zoom in"])) { margin: 0.7rem; }

/* The frame is a cetvel, the gold and ink rules that border a finished panel. */
.ruled {
  --start: 6.2rem;
  --end: 3.6rem;
  width: 100cqw;
  padding: 2rem 1.5rem 3.5rem;
  color: var(--ink);
  background: radial-gradient(ellipse at 50% 40%, #fdf8ea, var(--paper) 85%);
  box-shadow:
    inset 0 0 0 8px var(--paper), inset 0 0 0 9px #5b4a2c, inset 0 0 0 12px #d2ae58, inset 0 0 0 13px #5b4a2c;
}

svg { display: block; width: 100%; overflow: visible; }

.scale { width: calc(100% - var(--start) - var(--end)); margin-left: var(--start); }
.scale path, .rules { fill: none; stroke: var(--faded-ink); stroke-width: 0.25; }
.scale text { font-size: 4px; fill: var(--faded-ink); text-anchor: middle; }

.lines { margin: 0; padding: 0; list-style: none; }
.lines li { display: grid; grid-template-columns: var(--start) 1fr var(--end); align-items: center; margin: 0; }
.track { position: relative; }

.pick { position: absolute; top: 6%; height: 90%; min-height: 0; padding: 0; border-radius: 4px; cursor: pointer; }
.pick:hover { background: rgb(18 100 111 / 0.08); }
.pick[aria-pressed="true"] { box-shadow: 0 0 0 2px var(--turquoise); }

.note { padding-right: 0.75rem; font-size: 0.8rem; line-height: 1.25; text-align: right; color: var(--faded-ink); }
.fill.missed { color: var(--red); font-weight: 600; }
.note small { display: block; }

.head { justify-self: end; gap: 0.25rem; padding-inline: 0.4rem; color: var(--faded-ink); }
.head[aria-pressed="true"] { color: #fff; background: var(--turquoise); }
.locked { border-radius: 6px; background: rgb(18 100 111 / 0.08); }

.legend { display: flex; flex-wrap: wrap; gap: 0.25rem 1.25rem; margin: 0; padding: 0; list-style: none; }
.legend li { display: flex; align-items: center; gap: 0.4rem; margin: 0; font-size: 0.85rem; color: var(--muted-foreground); }
.legend li::before { content: ""; width: 1.1rem; height: 0.8rem; box-sizing: border-box; }
.key-stretch::before { background: #ecce85; }
.key-alternate::before { border: 1px solid var(--turquoise); background: #dfe6da; }
.key-stack::before { border: 1px dashed var(--red); background: #f0d0bc; }
.legend .key-tie::before { height: 0.5rem; border-bottom: 2px solid light-dark(var(--turquoise), #6cc3cf); border-radius: 0 0 50% 50% / 0 0 100% 100%; }
.legend .key-short::before { width: 0.55rem; height: 0.55rem; border: 1.5px solid light-dark(var(--red), #e0705f); rotate: 45deg; }

@media (max-width: 640px) {
  .ruled { --start: 0px; --end: 0px; padding-inline: 1.4rem; }
  .lines li { grid-template-columns: 1fr auto; }
  .track { grid-area: 2 / 1 / 3 / 3; }
  .note { text-align: left; }
}
