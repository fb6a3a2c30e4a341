@import "stet/look";

@palette { color: #b4492d; gray: warm }

:root {
  --font-size: 14px;
  --font-heading: "Iowan Old Style", "Palatino Linotype", Palatino, Georgia, serif;
  --radius: 8px;
  --spacing: 3.5px;
  --paper: #fbf6ec;
  --rule: #e2d6c1;
}

.studio {
  display: flex;
  flex-direction: column;
  min-height: 100dvh;
  background: var(--paper);
}

.studio > header {
  display: flex;
  flex-wrap: wrap;
  align-items: center;
  gap: 0 20px;
  min-height: 50px;
  padding: 4px 16px;
}

h1 { font-size: 22px; font-style: italic; letter-spacing: 0; color: var(--primary-text) }
.summary { color: var(--muted-foreground); font-variant-numeric: tabular-nums }
.actions { display: flex; align-items: center; gap: 6px; margin-inline-start: auto }
