.stage { position: relative; flex: none; border-block: 1px solid var(--rule) }

/* Reversing the column keeps the sidewalk in view when the picture is taller than the stage. */
.scroller {
  display: flex;
  flex-direction: column-reverse;
  height: 100%;
  overflow: auto;
  background: var(--rule);
  scrollbar-color: var(--primary) var(--rule);
  scrollbar-width: thin;
}

.track { display: grid; flex: 1 0 auto; align-content: end }
.sheet { position: relative; user-select: none }

/* With a layer of its own, the picture isn't painted again when a handle lights up. */
.sheet > :global(svg) { position: absolute; width: 100%; height: 100%; will-change: transform }

.stage-tools, .key, .hint {
  position: absolute;
  z-index: 3;
  border-radius: 10px;
  background: var(--paper);
  box-shadow: 0 1px 4px #0003;
}

.stage-tools { top: 10px; right: 18px; display: flex; padding: 2px }
.key { top: 54px; right: 18px; padding: 4px 10px; font-size: 12px }
.hint { top: 10px; left: 16px; padding: 7px 12px; pointer-events: none }
.hint b { color: var(--primary-text) }

@media (max-width: 760px) {
  .stage-tools { top: 6px; right: 6px; padding: 0; font-size: 12px }
  .hint { inset: 42px 6px auto auto; padding: 2px 8px; font-size: 12px }
}
