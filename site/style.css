@import "stet/look";
@palette { color: #b4502f; gray: warm }

:root {
  --paper: #fdf9ef;
  --ink: #34282a;
  --handwriting: "Chalkboard SE", "Comic Sans MS", "Comic Neue", casual, var(--font-sans);
}

html, body { margin: 0; height: 100%; overflow: hidden; }
main { display: flex; flex-direction: column; height: 100dvh; background: #f3ead9; }
main.dark { background: #1f1c2e; }

.stage { position: relative; flex: 1; min-height: 0; overflow: hidden; background: #2b2225; container-type: size; }
.stage canvas { position: absolute; inset: 0; width: 100%; height: 100%; touch-action: none; cursor: grab; }
.notice { position: absolute; top: 40%; left: 50%; translate: -50%; }

.nora { --voice: #2c6b6a; }
.theo { --voice: #b8261f; }
.pip { --voice: #7230a3; }

main > footer { display: flex; flex-wrap: wrap; align-items: center; gap: 0.25rem 1.5rem; padding: 0.375rem 0.75rem; }

/* Its height is fixed, so that a longer story doesn't resize the canvas. */
.caption { flex: 0 0 100%; height: 1.25rem; margin: 0; overflow: hidden; font: italic 0.875rem/1.25rem Georgia, serif; text-align: center; }
@media (max-width: 80rem) { .caption { height: 2.5rem; align-content: center; } }
@media (max-width: 40rem) { .caption { height: 5rem; } }

.front-seat { display: flex; flex: 0 1 28rem; align-items: center; gap: 0.35rem; height: 2rem; overflow-x: auto; white-space: nowrap; }
.front-seat > button { flex: none; border-radius: 1em; font-family: var(--handwriting); }

/* When the car stops, a card lies on the blank paper beside the roll. */
.roadside {
  --gap: 0.6rem;
  position: absolute; inset: max(0px, 50% - 10rem) clamp(0px, 100cqw - 17rem, min(31cqh, 25cqw)) auto auto;
  width: min(17rem, 100cqw); max-height: min(100%, 50% + 10rem); padding: 0.9rem; overflow: auto;
  box-shadow: 0 6px 24px #0004;
}

/* A card that's short of room scrolls. A part that shrank would spill over the next. */
.roadside > * { flex: none; }
@container (height < 21rem) { .roadside { --gap: 0.35rem; padding: 0.4rem 0.6rem; } }

.roadside h2 { display: flex; gap: 0.4em; align-items: center; margin: 0; font: 700 1.15rem var(--handwriting); }

/* The look's pale grey buttons would be lost on these bars. */
.light > footer button:not(.primary, .ghost, [aria-pressed="true"], dialog *) { background: var(--paper); box-shadow: 0 0 0 1px #d9c9ab inset; }
.light button[aria-pressed="true"] { color: var(--ink); background: #e9c39a; }

/* The glovebox's neighbours lose their words where the bar is crowded, and their icons on a phone. */
@media (48rem < width < 56rem) { .if-room { display: none; } }
@media (max-width: 24rem) { .keepsakes > button svg { display: none; } }

/* In their usual corner, notices would cover the controls. */
.toasts { --toasts-inset: 5rem auto auto 1rem; }
