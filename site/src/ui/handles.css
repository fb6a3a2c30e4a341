.over { position: absolute }
.pick-house { position: absolute; inset: 0; width: 100%; height: 100%; border-radius: 0; background: none; cursor: pointer }
.pick-house[aria-pressed="false"]:hover { background: #fff2 }

.handle { position: absolute; z-index: 2; display: grid; place-items: center; outline: none }
.handle.side { inset: 0 -10px 0 auto; width: 20px; cursor: ew-resize }
.handle.roof { inset: -12px 12px auto; height: 24px; cursor: ns-resize }

.handle::after {
  position: absolute;
  display: grid;
  place-items: center;
  width: 26px;
  height: 26px;
  border: 2px solid white;
  border-radius: 50%;
  background: var(--primary);
  box-shadow: 0 1px 4px #0006;
  color: white;
  font-size: 15px;
  line-height: 1;
  opacity: 0;
  transition: opacity 0.12s, scale 0.12s;
}

.handle.side::after { content: "↔"; top: 40% }
.handle.roof::after { content: "↕" }
.over:hover > .handle::after, .selected > .handle::after, .handle:focus-visible::after { opacity: 1 }
.handle:hover::after, .handle.dragging::after { scale: 1.2 }
.handle:focus-visible::after { outline: 3px solid var(--foreground) }

/* A dimension line, which lies in the road under the selected house. */
.measure {
  position: absolute;
  inset-inline: 0;
  display: grid;
  place-content: center;
  height: 14px;
  border-inline: 3px solid var(--primary);
  background: linear-gradient(var(--primary) 0 0) center / 100% 3px no-repeat;
  pointer-events: none;
  scroll-margin-inline: 60px;
}

.measure > span { padding: 0 8px; border-radius: 10px; background: var(--primary); color: white; font-size: 12px; font-weight: 600; white-space: nowrap }

.apartment { border-radius: 4px; cursor: pointer }
.apartment:hover { box-shadow: 0 0 0 2px white }
.apartment.chosen { box-shadow: 0 0 0 2px white, 0 0 0 5px var(--primary) }

/* A finger has to be able to scroll the street, so only the selected house has handles. */
@media (hover: none) {
  .over:not(.selected) > .handle { display: none }
}
