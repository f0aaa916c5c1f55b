.ranking { display: grid; gap: 0.75rem; outline: none }
.ranking > * { margin: 0 }
hgroup p { display: flex; align-items: center; gap: 0.4rem }

.empty { padding: 1.25rem; border: 2px dashed var(--border); border-radius: var(--radius) }

.ranked {
  display: flex;
  flex: 1;
  flex-wrap: wrap;
  align-items: center;
  gap: 0 0.75rem;
  min-inline-size: 0;
}
.ranked > :global(.field-error) {
  flex-basis: 100%;
  order: 1;
  margin-block-end: 0.25rem;
  white-space: normal;
}
@media (width < 30rem) { .ranked { column-gap: 0.4rem } }

/* A category's count goes under its name, well away from its share. */
.name { display: flex; flex: 1; align-items: center; gap: 0 0.75rem }
.name.category { display: grid }
.ranked b { flex: 1; font-weight: 600; overflow-wrap: anywhere }
.ranked small { white-space: nowrap }
.place {
  display: grid;
  flex: none;
  place-items: center;
  inline-size: 1.75rem;
  block-size: 1.75rem;
  border-radius: 50%;
  background: var(--primary);
  color: var(--primary-foreground);
  font-size: 0.85rem;
  font-weight: 700;
}

.unranked { display: flex; flex-wrap: wrap; gap: 0.5rem }
.unranked small { flex-basis: 100% }
.unranked button { border-radius: 99px }
