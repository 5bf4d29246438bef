.scrubber { cursor: ew-resize; touch-action: pan-y pinch-zoom; -webkit-user-select: none; user-select: none; }

/* This takes in the paper's margins, so that seven and eight o'clock are easy to hit. */
.scrubber::before { content: ""; position: absolute; inset: 0; }

.plots { position: relative; }
.handle { translate: -1px 0; }
.handle::before { content: ""; position: absolute; top: -0.4rem; left: -7px; border: 6px solid transparent; border-top: 9px solid var(--ink); }
.handle:focus-visible { outline-color: var(--ink); }

/* The scale of kilowatts leaves the hour less room, and Saturday's first two notices would touch. */
@media (max-width: 24rem) {
  .scrubber :global(.diary) { letter-spacing: -0.03em; word-spacing: -0.15em; }
}
