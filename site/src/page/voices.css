.seat { position: absolute; right: 0; pointer-events: none; font-size: clamp(10px, min(2.9cqh, 3cqw), 26px); }

.name {
  position: absolute; bottom: 3%; left: 50%; translate: -50%;
  padding: 0 0.6em; border-radius: 0.2em; rotate: -2deg;
  font: 600 0.78em/1.5 var(--handwriting); white-space: nowrap; color: var(--ink); background: var(--paper);
}

.bubble {
  position: absolute; right: 102%; top: 50%; translate: 0 -50%; transform-origin: right;
  width: max-content; max-width: 9.5em; padding: 0.45em 0.8em;
  border: 2px solid; border-radius: 1em; quotes: none;
  font: 700 1em/1.25 var(--handwriting); color: var(--voice); background: white;
  box-shadow: 0 3px 8px #0003; animation: pop 0.25s ease-out;
}

.bubble::after {
  content: ""; position: absolute; top: 50%; left: calc(100% + 1px); width: 0.7em; height: 0.7em;
  border: inherit; border-width: 2px 2px 0 0; background: inherit; translate: -50% -50%; rotate: 45deg;
}

.snore { top: 12%; right: 0; border: 0; color: white; background: none; box-shadow: none; rotate: -12deg; }
.snore::after { content: none; }

@keyframes pop { from { scale: 0.6; } }
@media (prefers-reduced-motion: reduce) { .bubble { animation: none; } }
