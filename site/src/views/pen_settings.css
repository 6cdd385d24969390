.trials { display: grid; gap: 2px; transition: opacity 0.1s; }
.working { opacity: 0.4; transition-delay: 0.15s; }

.trial {
  display: grid;
  grid-template-columns: 4.3rem 1fr 3.6rem;
  align-items: center;
  gap: 0.5rem;
  padding: 0.25rem 0.5rem;
  border-radius: var(--radius);
  font-size: 0.85rem;
  line-height: 1.25;
}

.trial:hover { background: var(--muted); }
.trial[aria-pressed="true"] { background: var(--muted); box-shadow: inset 0 0 0 1.5px var(--primary); }
.outcome { display: grid; }
.outcome small { color: var(--muted-foreground); }

svg { width: 100%; height: 2.2rem; padding: 3px; border-radius: 2px; background: var(--paper); }
.words { fill: #6c5d47; }
.stretches { fill: #e2a826; }
