.stage { position: relative; flex: none; border-block: 1px solid var(--rule) }

/* Reversing the column keeps the sidewalk in view when the picture is taller than the stage. */
.scroller {
  display: flex;
  flex-direction: column-reverse;
  height: 100%;
  overflow: auto;
  background: var(--rule);
  scrollbar-color: var(--primary) var(--rule);
  scrollbar-width: thin;
}

.track { display: grid; flex: 1 0 auto; align-content: end }
.sheet { position: relative; user-select: none }

/* With a layer of its own, the picture isn't painted again when a handle lights up. */
.sheet > :global(svg) { position: absolute; width: 100%; height: 100%; will-change: transform }

.stage-tools, .key {
  position: absolute;
  z-index: 3;
  border-radius: 10px;
  background: color-mix(in srgb, var(--paper) 90%, transparent);
  box-shadow: 0 1px 4px #0003;
}

.stage-tools { top: 10px; right: 18px; display: flex; padding: 2px }
.key { top: 54px; right: 18px; padding: 4px 10px; font-size: 12px }
