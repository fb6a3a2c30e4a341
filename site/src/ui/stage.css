.stage { position: relative; flex: none; border-block: 1px solid var(--rule) }

/* Reversing the column keeps the sidewalk in view when the picture is taller than the stage. */
.scroller {
  display: flex;
  flex-direction: column-reverse;
  height: 100%;
  overflow: auto;
  background: var(--rule);
  scrollbar-color: var(--primary) var(--rule);
  scrollbar-width: thin;
}

.track { display: grid; flex: 1 0 auto; align-content: end }
.sheet { position: relative; user-select: none }

/* With a layer of its own, the picture isn't painted again when a handle lights up. */
.sheet > :global(svg) { position: absolute; width: 100%; height: 100%; will-change: transform }

.stage-tools, .notes { position: absolute; z-index: 3 }
.stage-tools, .notes p { border-radius: 10px; background: var(--paper); box-shadow: 0 1px 4px #0003 }
.stage-tools { top: 10px; right: 18px; display: flex; padding: 2px }

/* These lie over the picture, so that nothing moves when their words change during a drag. */
.notes { top: 10px; left: 16px; display: grid; justify-items: start; gap: 6px; pointer-events: none }
.notes p { padding: 7px 12px }
.fit { font-weight: 600; font-variant-numeric: tabular-nums }
.hint b { color: var(--primary-text) }

@media (max-width: 760px) {
  .stage-tools { top: 6px; right: 6px; padding: 0; font-size: 12px }
  .notes { inset: 42px 6px auto auto; justify-items: end; gap: 4px; font-size: 12px }
  .notes p { padding: 2px 8px }

  /* A second row would hide the roof's handle. */
  .fit + .hint { display: none }
}
