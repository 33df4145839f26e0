/* A card sits about halfway down the stage, and scrolls if it's short of room. */
.roadside {
  --gap: 0.6rem;
  position: absolute; top: max(0px, 50% - 10rem); max-height: min(100%, 50% + 10rem);
  padding: 0.9rem; overflow: auto; box-shadow: 0 6px 24px #0004;
}

@container (height < 21rem) { .roadside { --gap: 0.35rem; padding: 0.4rem 0.6rem; } }

/* A part that shrank would spill over the next. */
.roadside > :global(*) { flex: none; }
.roadside :global(h2) { display: flex; gap: 0.4em; align-items: center; margin: 0; font: 700 1.15rem var(--handwriting); }

/* A stop's card keeps left of the back seat if there's room, and may cover the latest pictures. */
.at-pumps { right: clamp(0px, 100cqw - 17rem, min(31cqh, 25cqw)); width: min(17rem, 100cqw); }

/*
 * Nan's card keeps off the day's last pictures. Going left from the stage's right edge, there's the
 * back seat, the roll, a panel of blank paper, and then those pictures. The card has the blank
 * paper, and spreads over the back seat if that's too narrow.
 *
 * roadside.stet passes in the measurements, which are in the paper's units.
 */
.at-nans {
  --unit: min(100cqw / var(--least-width), 100cqh / var(--least-height));
  --gap-at-pictures: 3;
  --gap-at-roll: 4;

  /* These three are distances from the right edge. */
  --left-of-roll: calc((var(--roll-and-car) + var(--gap-at-roll)) * var(--unit));
  --right-of-pictures: calc((var(--roll-and-car) + var(--panel) - var(--gap-at-pictures)) * var(--unit));
  --left-of-pictures: calc((var(--roll-and-car) + 2 * var(--panel) + var(--gap-at-pictures)) * var(--unit));

  --blank-paper: calc((var(--panel) - var(--gap-at-pictures) - var(--gap-at-roll)) * var(--unit));
  --width: min(clamp(10rem, var(--blank-paper), 17rem), var(--right-of-pictures));
  right: min(var(--left-of-roll), var(--right-of-pictures) - var(--width));
  width: var(--width); padding-inline: clamp(0.6rem, 8 * var(--unit), 0.9rem);
}

.at-nans :global(p) { font-size: 0.875rem; line-height: 1.35; }
.at-nans :global(button) { width: 100%; height: auto; padding: 0.3rem 0.45rem; line-height: 1.2; white-space: normal; }

/* In a low window, as on a phone that's held sideways, both cards spread out across it. */
@container (height < 19rem) and (width >= 36rem) {
  /* The buttons and the count go beside the rows. */
  .at-pumps { display: grid; grid: max-content max-content 1fr / 15rem 1fr; gap: 0.25rem 0.75rem; width: 32rem; }
  .at-pumps > :global(ul) { grid-row: 1 / span 3; }

  /* The paper is small, so there's more room on the far side of the last pictures. */
  .at-nans {
    inset: 0 auto auto 0; flex-flow: row wrap; align-items: center;
    width: min(33rem, 100cqw - var(--left-of-pictures));
  }

  .at-nans :global(p) { width: 100%; }
  .at-nans :global(button) { width: auto; }
}
