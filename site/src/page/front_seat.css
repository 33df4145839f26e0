.front-seat { display: flex; flex: 0 1 28rem; align-items: center; gap: 0.35rem; height: 2rem; overflow-x: auto; white-space: nowrap; }
.front-seat > button { flex: none; border-radius: 1em; font-family: var(--handwriting); }

/* Only the words scroll, and the field stays where it is as they dwindle. */
.word-list[open] {
  display: flex; flex-direction: column; gap: 0.4rem;
  width: min(26rem, 100vw - 1.5rem); max-height: min(28rem, 88dvh); margin-top: 6dvh; padding: 0.6rem;
}

.word-list > * { flex: none; margin: 0; }
.word-list p { padding-inline: 0.6rem; font-size: 0.875rem; }
.word-list :global([role="listbox"]) { flex: initial; min-height: 0; max-height: none; margin: 0; overflow-y: auto; }
.word-list :global([role="option"]) { justify-content: start; background: none; }
.word-list :global([role="option"][aria-selected="true"]) { color: var(--primary-foreground); background: var(--primary); }
