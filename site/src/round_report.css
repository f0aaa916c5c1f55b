.chart { display: grid; grid-auto-flow: column; grid-auto-columns: 1fr; margin: 0; padding: 0; list-style: none }
.chart li { margin: 0; text-align: center; font-size: 0.85rem }
.track {
  display: flex;
  flex-direction: column;
  justify-content: end;
  block-size: 11rem;
  padding: 1.5rem 12% 0;
  border-block-end: 1px solid var(--input);
}
.track > * { flex: none }
.count { font-weight: 600 }
.bar { border-radius: 4px 4px 0 0; background: var(--primary) }
.bar.empty-handed { background: var(--input) }
.size { color: var(--muted-foreground) }
.axis { display: block; text-align: center }
