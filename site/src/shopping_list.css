.share { display: flex; flex: none; align-items: center; gap: 0.5rem; font-size: 0.85rem }
.share input { inline-size: 4rem; text-align: center }
@media (width < 30rem) {
  .share { flex-direction: column; gap: 0; padding-block-end: 0.25rem; font-size: 0.75rem }
  .share input { inline-size: 3.25rem; padding-inline: 0.25rem; font-size: 1rem }
}

.about-shares { display: flex; flex-wrap: wrap; align-items: center; gap: 0.5rem 1rem }
.about-shares p { flex: 1 1 14rem; margin: 0; font-size: 0.9rem }

.preview {
  display: grid;
  gap: 0.5rem;
  padding: 1rem;
  border-radius: var(--radius);
  background: var(--muted);
}
.preview :is(h3, p) { margin: 0; font-size: 0.9rem; overflow-wrap: anywhere }
