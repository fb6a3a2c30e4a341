@import "stet/look";

@palette { color: #b4492d; gray: warm }

:root {
  --font-size: 14px;
  --font-heading: "Iowan Old Style", "Palatino Linotype", Palatino, Georgia, serif;
  --radius: 8px;
  --spacing: 3.5px;
  --paper: #fbf6ec;
  --rule: #e2d6c1;
}

.studio {
  display: flex;
  flex-direction: column;
  min-height: 100dvh;
  background: var(--paper);
}

.studio > header {
  display: flex;
  flex-wrap: wrap;
  align-items: center;
  gap: 0 20px;
  min-height: 50px;
  padding: 4px 16px;
}

.studio :is(h1, h2, p) { margin: 0 }
h1 { font-size: 22px; font-style: italic; letter-spacing: 0; color: var(--primary-text) }
.summary { color: var(--muted-foreground); font-variant-numeric: tabular-nums }
.actions { display: flex; align-items: center; gap: 6px; margin-inline-start: auto }

.notice { display: flex; flex-wrap: wrap; align-items: center; gap: 6px 12px; margin: 0 16px 8px; padding-block: 6px }
.notice p { flex: 1 1 220px }

/* The dock */

.dock { display: grid; flex: 1; grid-template-columns: 290px minmax(0, 1fr) }

.street-controls {
  --picture-width: 44px;
  --picture-height: 32px;
  display: grid;
  align-content: start;
  gap: 10px;
  padding: 14px 16px 8px;
  border-inline-end: 1px solid var(--rule);
  background: #f5eddd;
}

.house-controls { padding: 6px 20px 8px }
.lineup { display: flex; flex-wrap: wrap; align-items: center; gap: 4px 16px; padding: 2px 0 6px; border-bottom: 1px solid var(--rule) }
.lineup .chips { display: flex; flex-wrap: wrap; gap: 4px; margin: 0; padding: 0 }
.lineup .chips > li { gap: 0; margin: 0; padding: 0; border: 0; background: none }

/* Each chip is shaped like a little house. */
.chip-button {
  width: 30px;
  height: 32px;
  padding: 7px 0 0;
  border-radius: 0;
  clip-path: polygon(50% 0, 100% 28%, 100% 100%, 0 100%, 0 28%);
  color: #2b1f1d;
  text-align: center;
}

.chip-button[aria-pressed="true"] { box-shadow: inset 0 -4px #2b1f1d; font-weight: 700 }
.chip-button:focus-visible { outline: 2px solid #2b1f1d; outline-offset: -4px }

.house-bar { display: flex; flex-wrap: wrap; align-items: center; gap: 0 20px }
.house-bar h2 { min-width: 4em; font-size: 18px }

.tab-page { display: flex; flex-wrap: wrap; align-items: start; gap: 10px 32px; margin: 0; padding: 10px 0 0 }
.sliders { display: grid; flex: 0 1 240px; gap: 10px }
.tab-page label:not(.choice, .habits *) { font-weight: 600 }
.pickers { display: flex; flex: 1 1 400px; flex-wrap: wrap; gap: 10px 32px; min-width: 0 }
.tab-bays { --picture-width: 72px; --picture-height: 44px }
.tab-floors { --picture-width: 52px; --picture-height: 62px }
.tab-floors .sliders { flex-basis: 190px }
.tab-finish { --picture-width: 48px; --picture-height: 62px }

.habits { display: grid; flex: 1 1 320px; grid-template-columns: auto 1fr; align-items: center; gap: 7px 16px; margin: 0; padding: 0; border: 0 }
.habits legend { margin-bottom: 6px; padding: 0; font-size: inherit; font-weight: 600 }

.ruler { flex: 1 0 100%; min-width: 0; margin: 0 }
.ruler ol { display: flex; gap: 2px; max-width: 860px; margin: 0; padding: 0; overflow-x: auto; list-style: none }
.ruler li { flex-basis: 0; margin: 0; padding: 2px 3px; border-radius: 4px; background: #ecd3b5; font-size: 12px; text-align: center }
.ruler li.margin { background: var(--primary); color: white }
.ruler figcaption { margin-top: 4px; color: var(--muted-foreground); font-size: 13px }

/* The export dialog */

/* It hangs from the top, so that the fields hold still while the list of panels grows. */
dialog.export { width: min(1400px, 100vw - 32px); max-width: none; margin-top: 16px; padding-bottom: 0; scroll-padding-bottom: 80px; background: var(--paper) }
.export h2 { margin-bottom: 12px }
.export svg[role="img"] { display: block; max-width: 100%; max-height: 45dvh; margin: auto }
.export .zoomable-buttons { position: static; justify-content: end; margin-top: 6px }
.seam { stroke: white; stroke-linecap: butt }
.seam path { vector-effect: non-scaling-stroke }
.seam path + path { stroke: #2b1f1d }
.seam.cutting path + path { stroke: #d01010 }
.export .sizes { display: flex; flex-flow: row wrap; align-items: end; gap: 12px; margin: 0 }
.export .sizes label { width: 170px }
.export [role="alert"] { min-height: 1.5em }
.export .fit { min-height: 1lh; margin-block: 0 8px; font-weight: 600 }
.export .remedy { display: flex; flex-wrap: wrap; align-items: center; gap: 4px 12px; margin-bottom: 8px }
.export .panel-list { display: grid; grid-template-columns: repeat(auto-fill, minmax(min(280px, 100%), 1fr)); gap: 8px; margin: 12px 0 0; padding: 0; list-style: none }
.export .panel-list li { display: flex; align-items: center; justify-content: space-between; gap: 8px; margin: 0; padding: 6px 10px; border: 1px solid var(--rule); border-radius: var(--radius) }
.export .panel-list small { display: block }
.export .panel-list button { flex: none }
.export footer { position: sticky; bottom: 0; display: flex; flex-wrap: wrap; align-items: center; gap: 8px; margin: 12px 0 0; padding-block: 12px 20px; border-top: 1px solid var(--rule); background: var(--paper) }
.export footer p { margin-inline-end: auto }
.export footer p span { display: block }

/* On a phone, the footer is tighter, and its shadow shows that there's more to scroll to. */
@media (max-width: 760px), (max-height: 560px) {
  dialog.export { scroll-padding-bottom: 150px }
  .export footer { padding-block: 8px 12px; box-shadow: 0 -10px 8px -8px #0003 }
  .export footer p { font-size: 12px }
}

/* The question before a street is replaced */

dialog.question { background: var(--paper) }
.question h2 { margin-bottom: 8px }
.question footer { margin-top: 20px }

@media (max-width: 760px) {
  .studio h1 { flex: 1; font-size: 19px }
  .summary { order: 1; width: 100%; font-size: 12px }
  .dock { grid-template-columns: minmax(0, 1fr) }
  .street-controls { order: 1; border-top: 1px solid var(--rule); border-inline-end: 0 }
  .house-controls { padding-inline: 16px }
  .sliders { flex-grow: 1 }
  .studio > header { gap: 4px; padding-block: 8px }
  .studio > header > .actions { display: contents }
  .whole-design { flex: 1 0 100%; gap: 4px }
  .whole-design button { flex: 1; flex-direction: column; gap: 2px; height: auto; padding: 5px 4px; font-size: 12px }
  .lineup .actions { flex-wrap: wrap }
  .question footer { display: grid; justify-content: stretch }
  .house-bar { padding-top: 8px }
  .house-bar [role="tablist"] { flex-wrap: wrap; row-gap: 0 }
  .tab-page { --picture-width: 50px; --picture-height: 62px }
}
