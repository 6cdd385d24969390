[lang="ar"] { font-family: var(--font-arabic); }
bdi { font-size: 1.1rem; color: var(--foreground); }

.heading { display: grid; grid-template-columns: auto minmax(0, 1fr) auto; align-items: center; text-align: center; }
.heading .specimen { font-size: 2.1rem; font-weight: 400; line-height: 1.5; overflow-wrap: anywhere; }

.forms { display: grid; gap: 0.6rem; min-width: 0; margin: 0; padding: 0; border: 0; }
.form { display: grid; gap: 0.5rem; padding: 0.7rem; border: 1px solid var(--border); border-radius: var(--radius); }
.form.alternate { background: color-mix(in srgb, var(--primary) 7%, transparent); }
.named { display: grid; grid-template-columns: minmax(0, 1fr) 6rem auto; align-items: end; gap: 0.4rem; }
.centered { text-align: center; }

.letters { display: flex; flex-wrap: wrap; justify-content: center; align-items: center; font-size: 1.4rem; }
.letters span { padding-inline: 0.15rem; }

.join { display: grid; place-items: center; width: 1.75rem; height: 2rem; border-radius: var(--radius); }
.join:hover { background: var(--muted); }
.join::before { content: ""; width: 0.65rem; height: 0.65rem; border: 1.5px solid var(--muted-foreground); rotate: 45deg; }
.join[aria-pressed="true"]::before { border-color: #a97710; background: #e2a826; scale: 1.25; }

.range { display: grid; grid-template-columns: 2.8rem repeat(2, minmax(0, 1fr)) minmax(0, 1.5fr); align-items: end; gap: 0.35rem; }
.range :global(label) { font-size: 0.8rem; }
.range :global(.input .muted) { display: none; }
.pair { padding-block: 0.15rem; border-radius: var(--radius); background: rgb(226 168 38 / 0.25); text-align: center; line-height: 1.75rem; white-space: nowrap; }

.link-chooser { display: grid; gap: 0.35rem; }
.link-chooser .segmented { display: flex; }
.link-chooser button { flex: 1; padding-inline: 0.3rem; }
.centering[aria-pressed="true"] { color: var(--primary); box-shadow: inset 0 0 0 1.5px var(--primary); }
