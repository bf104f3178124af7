@import "stet/look";

@palette { color: #5fd0d6; gray: cool }

:root {
  --font-prose: "Iowan Old Style", "Palatino Linotype", Palatino, Charter, Georgia, "Liberation Serif", serif;
  --font-heading: var(--font-prose);
  --rock: #070a14;
  --panel: #0d1322;
  --seam: #222c47;
}

body { margin: 0 }

.app { display: grid; grid-template: auto minmax(0, 1fr) / minmax(0, 1fr); height: 100dvh; background: var(--rock) }
.app > header { display: flex; align-items: center; gap: 0.5rem; padding: 0.6rem 1.1rem; border-bottom: 1px solid var(--seam) }
.app > header h1 { margin: 0; font-size: 1.45rem; font-weight: 400; letter-spacing: 0.01em; white-space: nowrap }
.app > main { min-height: 0; padding: 0 }
