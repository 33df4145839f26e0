.sitter { display: flex; flex: 1; align-items: center; justify-content: space-between; }
.sitter strong { display: block; font: 700 1rem/1.1 var(--handwriting); color: var(--voice); }
.row { --gap: 0.4rem; }
