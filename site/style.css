@import "stet/look";

@palette { color: #5fd0d6; gray: cool }

:root {
  --font-prose: "Iowan Old Style", "Palatino Linotype", Palatino, Charter, Georgia, "Liberation Serif", serif;
  --rock: #070a14;
  --panel: #0d1322;
  --glow: #ffbe5c;
  --seam: #222c47;
}

/* The page is always dark, and its surfaces take the blue of the rock. */
.app {
  --background: #0d1322;
  --card: #0a0f1d;
  --popover: #141c33;
  --muted: #182038;
  --secondary: #1f2945;
  --accent: #2a365a;
  --border: var(--seam);
  --muted-foreground: #a3aecb;
}

body { margin: 0; background: var(--rock) }
h1, h2 { font-family: var(--font-prose) }

.app { display: grid; grid-template: auto minmax(0, 1fr) / minmax(0, 1fr); height: 100dvh; background: var(--rock) }
.app > header { display: flex; align-items: center; gap: 0.5rem; padding: 0.6rem 1.1rem; border-bottom: 1px solid var(--seam) }
.app > header h1 { margin: 0; font-size: 1.45rem; font-weight: 400; letter-spacing: 0.01em; white-space: nowrap }
.app > main { min-height: 0; padding: 0 }

.tagline { margin: 0.2rem 0 0 0.6rem; overflow: hidden; font: italic 1rem var(--font-prose); color: var(--muted-foreground); white-space: nowrap; text-overflow: ellipsis }
.app > header button { flex: none }
.app > header .end { margin-inline-start: auto }

.whole-page { display: block; padding: 0; border: 0; border-radius: 0 }
.whole-page.dropping :is(main, dialog > *) { opacity: 0.6 }

/* In the usual corner, a toast would cover the editor. */
.toasts { --toasts-inset: auto auto 4rem 0.75rem }

/* Where there's no room beside the dialog, they keep off its buttons. */
@media (width < 1500px) {
  .app:has(dialog) .toasts { --toasts-inset: 0.5rem auto auto 0.75rem }
}

@media (width < 760px) {
  .app > header { gap: 0.1rem; padding-inline: 0.75rem }
  .app > header h1 { overflow: hidden; font-size: 1.2rem; text-overflow: ellipsis }
  .tagline { display: none }
  .app:has(.editor):not(:has(dialog)) .toasts { --toasts-inset: auto auto 55dvh 0.75rem }
}
