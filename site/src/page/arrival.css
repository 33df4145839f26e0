/*
 * This card keeps off the day's last pictures. As framing.stet lays out the paper, those run from
 * 397 to 247 units short of the right edge, and the roll is 97. The card has the blank paper up to
 * the roll, and lies over the back seat if that's too narrow.
 */
.roadside {
  --unit: min(100cqw / 397, 100cqh / 327);
  --room: calc(244 * var(--unit));
  --width: min(clamp(10rem, 143 * var(--unit), 17rem), var(--room));
  right: min(101 * var(--unit), var(--room) - var(--width));
  width: var(--width); padding-inline: clamp(0.6rem, 8 * var(--unit), 0.9rem);
}

p { font-size: 0.875rem; line-height: 1.35; }
button { width: 100%; height: auto; padding: 0.3rem 0.45rem; line-height: 1.2; white-space: normal; }

/* In a low window the paper is small, and there's more room on the far side of those pictures. */
@container (height < 19rem) and (width >= 36rem) {
  .roadside {
    inset: 0 auto auto 0; flex-flow: row wrap; align-items: center;
    width: min(33rem, 100cqw - 400 * var(--unit));
  }

  p { width: 100%; }
  button { width: auto; }
}
