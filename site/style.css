@import "stet/look";
@palette { color: #b4502f; gray: warm }

:root {
  --paper: #fdf9ef;
  --ink: #34282a;
  --handwriting: "Chalkboard SE", "Comic Sans MS", "Comic Neue", casual, var(--font-sans);
}

html, body { margin: 0; height: 100%; overflow: hidden; }
main { display: flex; flex-direction: column; height: 100dvh; background: #f3ead9; }
main.dark { background: #1f1c2e; }

.stage { position: relative; flex: 1; min-height: 0; overflow: hidden; background: #2b2225; container-type: size; }
.stage canvas { position: absolute; inset: 0; width: 100%; height: 100%; touch-action: none; cursor: grab; }
.notice { position: absolute; top: 40%; left: 50%; translate: -50%; }

.nora { --voice: #2c6b6a; }
.theo { --voice: #b8261f; }
.pip { --voice: #7230a3; }

main > footer { display: flex; flex-wrap: wrap; align-items: center; gap: 0.25rem 1.5rem; padding: 0.375rem 0.75rem; }

/* Its height is fixed, so that a longer story doesn't resize the canvas. */
.caption { flex: 0 0 100%; height: 1.25rem; margin: 0; overflow: hidden; font: italic 0.875rem/1.25rem Georgia, serif; text-align: center; }
@media (max-width: 80rem) { .caption { height: 2.5rem; align-content: center; } }
@media (max-width: 40rem) { .caption { height: 5rem; } }

/* The look's pale grey buttons would be lost on these bars. */
.light > footer button:not(.primary, .ghost, [aria-pressed="true"], dialog *) { background: var(--paper); box-shadow: 0 0 0 1px #d9c9ab inset; }
.light button[aria-pressed="true"] { color: var(--ink); background: #e9c39a; }

/* In their usual corner, notices would cover the controls. */
.toasts { --toasts-inset: 5rem auto auto 1rem; }
