.sitter { display: flex; flex: 1; align-items: center; justify-content: space-between; }
.sitter strong { display: block; font: 700 1rem/1.1 var(--handwriting); color: var(--voice); }
.row { --gap: 0.4rem; }

/* On a phone that's held sideways, the buttons and the count go beside the rows. */
@container (height < 19rem) and (width >= 36rem) {
  .roadside { display: grid; grid: max-content max-content 1fr / 15rem 1fr; gap: 0.25rem 0.75rem; width: 32rem; }
  .roadside > :global(ul) { grid-row: 1 / span 3; }
}
