.glovebox { width: min(32rem, 100vw - 1.5rem); }
.glovebox h2 { margin: 0; font: 700 1.15rem var(--handwriting); }
.glovebox li { flex-wrap: wrap; gap: 0.25rem 0.5rem; }
.kept-day { flex: 1 1 14rem; }
.kept-day > * { display: block; white-space: normal; }
