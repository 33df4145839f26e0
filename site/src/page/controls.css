header { display: flex; flex-wrap: wrap; align-items: center; gap: 0.25rem; padding: 0.25rem 0.75rem; }
h1 { margin: 0 0.75rem 0 0; font: 700 1.1rem var(--handwriting); white-space: nowrap; }
.whereabouts { flex: 1; margin: 0; overflow: hidden; white-space: nowrap; text-overflow: ellipsis; }
.keepsakes { display: flex; gap: 0.25rem; }
.timeline { display: flex; flex: 1 1 18rem; align-items: center; gap: 0.6rem; min-width: 0; }
.timeline input { flex: 1; width: 0; }

@media (max-width: 48rem) { .keepsakes { order: 1; flex: 0 0 100%; justify-content: space-between; } }
@media (max-width: 40rem) { h1 { display: none; } }

/* The glovebox's neighbours lose their words where the bar is crowded, and their icons on a phone. */
@media (48rem < width < 56rem) { .keepsakes :global(.if-room) { display: none; } }
@media (max-width: 24rem) { .keepsakes > :global(button svg) { display: none; } }
