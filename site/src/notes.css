/* The notes let the pointer through to the picture. */
.notes {
  --label-height: 3.9rem;
  --top-margin: 0.5rem;
  grid-area: 1 / 1;
  place-self: end start;
  display: flex;
  flex-direction: column;
  gap: 0.4rem;
  align-items: start;
  margin: 0.7rem;
  pointer-events: none;
}

.notes :global(.paused) { height: var(--label-height); }

/* Away from the picture's foot, the others hang below the Paused label. */
.notes:not(.at_foot) { align-self: start; flex-direction: column-reverse; margin-top: var(--top-margin); }

/* The label's lower edge is at the end of the clear band. */
.notes.on_sky { position: relative; top: calc(var(--band-end) * 100% - var(--label-height) - var(--top-margin)); }

.unkept { padding: 0.55rem 0.8rem; font-size: 0.8rem; font-style: italic; }
.on_sky .unkept:not(:has(+ :global(.uncopied))) { max-width: 45vw; } /* The thread begins halfway across. */

/* A toast is above the notes at the foot, and below them elsewhere, if the browser can put it there. */
.toasts { --toasts-inset: 5rem auto auto 0.7rem; width: auto; }
@supports (anchor-name: --notes) {
  .notes { anchor-name: --notes; }
  .toasts { --toasts-inset: calc(anchor(--notes bottom) + 0.5rem) auto auto 0.7rem; }
  .toasts.at_foot { --toasts-inset: auto auto calc(anchor(--notes top) + 0.5rem) 0.7rem; }
}
