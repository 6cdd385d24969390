form { width: min(36rem, 100%); }
textarea { min-height: 9rem; max-height: 45dvh; font: 1.6rem / 1.7 var(--font-arabic); }
.effects p { margin: 0; }
