.tally { display: flex; flex-wrap: wrap; align-items: center; gap: 0.5rem 1rem }
.tally p { margin: 0; color: var(--muted-foreground) }
.tally b { color: var(--foreground) }

.slots { display: flex; gap: 4px }
.slot { inline-size: 1.1rem; block-size: 1.5rem; border: 2px solid var(--primary); border-radius: 4px }
.slot.interested { background: var(--primary) }
.slot.passed { border-color: var(--input); background: var(--input) }
.slot.unused { border: 2px dashed var(--border) }

.marks { display: grid; grid-template-columns: 2fr 1fr; gap: 0.5rem }
.keep[aria-pressed=true] {
  border-color: var(--primary);
  background: var(--primary);
  color: var(--primary-foreground);
}
.keep[aria-pressed=true] :global(svg) { fill: currentColor }

.note { font-size: 0.9rem }
.note q { margin-inline-end: 0.5rem }
