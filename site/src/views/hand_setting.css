.alert { display: grid; grid-template-columns: minmax(0, 1fr); gap: 0.5rem; }
.segmented { flex-wrap: wrap; justify-self: start; }
.slider { display: grid; grid-template-columns: 2.6rem minmax(0, 1fr) 4.4rem; align-items: center; gap: 0.5rem; }
.slider span { font: 1.1rem var(--font-arabic); white-space: nowrap; }
output { text-align: right; }
