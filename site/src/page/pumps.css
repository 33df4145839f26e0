/* The card lies on the blank paper beside the roll. */
.pumps {
  --gap: 0.6rem;
  position: absolute; inset: max(0px, 50% - 10.5rem) min(31cqh, 25cqw) auto auto;
  width: 17rem; max-height: 100%; padding: 0.9rem; overflow: auto;
  box-shadow: 0 6px 24px #0004;
}

h2 { display: flex; gap: 0.4em; align-items: center; margin: 0; font: 700 1.15rem var(--handwriting); }
.sitter { display: flex; flex: 1; align-items: center; justify-content: space-between; }
.sitter strong { display: block; font: 700 1rem/1.1 var(--handwriting); color: var(--voice); }
.row { --gap: 0.4rem; }
