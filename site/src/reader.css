.paragraph { position: relative; margin: 0; padding: 0 0 0.85rem 1.6rem; font: 1.07rem/1.6 var(--font-prose); color: #d5dbea; overflow-wrap: anywhere }
.paragraph-number { position: absolute; left: -0.6rem; width: 1.6rem; font: 0.72rem/1.8rem var(--font-sans); color: var(--muted-foreground); text-align: right; user-select: none }
.sentence { border-radius: 0.2rem; cursor: pointer; scroll-margin: 2rem; box-decoration-break: clone }
.sentence:hover { background: rgb(255 255 255 / 0.1) }
.glowing { color: #ffd493; text-shadow: 0 0 0.7rem rgb(255 150 40 / 0.6) }
.changed { text-decoration: underline dashed #fff 1.5px; text-underline-offset: 0.25em }
.sentence.chosen { background: rgb(95 208 214 / 0.22); box-shadow: 0 1px 0 var(--primary) }
