.slider { display: grid; grid-template-columns: 1fr auto; gap: 0 8px; font-weight: 600 }
.slider > input { grid-column: 1 / -1; width: 100%; margin: 0 }
.reading { color: var(--muted-foreground); font-weight: 400; font-variant-numeric: tabular-nums }

.picker { min-width: 0; margin: 0; padding: 0; border: 0 }
.picker > legend { margin-bottom: 4px; padding: 0; font-size: inherit; font-weight: 600 }
.picker > div { display: flex; flex-wrap: wrap; gap: 4px }

.choice { position: relative; display: flex; flex-direction: column; align-items: center; gap: 2px; cursor: pointer }
.choice > small { font-size: 11px; font-weight: 400; line-height: 1.2; white-space: nowrap }

.picture {
  display: block;
  box-sizing: content-box;
  width: var(--picture-width, 68px);
  height: var(--picture-height, 84px);
  overflow: hidden;
  border: 2px solid transparent;
  border-radius: 8px;
  background: #cfe3ea padding-box;
}

.picture > :global(svg) { display: block; width: 100%; height: 100% }
.choice:hover > .picture { border-color: #c9b796 }
.choice > :checked + .picture { border-color: var(--primary) }
.choice > :checked ~ small { color: var(--primary-text); font-weight: 700 }
.choice > :focus-visible + .picture { outline: 2px solid var(--foreground); outline-offset: 1px }
