.welcome { display: grid; grid-template-columns: 6fr 5fr; align-items: center; min-block-size: 100dvh }

.poster {
  display: grid;
  align-content: center;
  align-self: stretch;
  gap: 1.25rem;
  padding: clamp(1.5rem, 6vw, 6rem);
  background: radial-gradient(circle at 0 0, #7c2d12, transparent 70%), #1c1412;
  color: #fff7ed;
}
.poster .eyebrow { min-block-size: 1lh; color: #fdba74 }
h1 { margin: 0; font-size: clamp(2rem, 4.4vw, 3.75rem); font-weight: 800; line-height: 1.05 }
ol { display: grid; gap: 1.25rem; max-inline-size: 30rem; margin: 1rem 0 0; padding: 0 }
li { display: flex; gap: 1rem; color: #e7d8cd }
li b { display: block; color: #fff7ed }
li :global(svg) { flex: none; inline-size: 1.5rem; block-size: 1.5rem; color: #fb923c }

@media (width < 48rem) {
  .welcome { grid-template-columns: 1fr; align-content: start; gap: 1.5rem; padding-block-end: 2rem }
  .welcome > :global(.sign-in) { inline-size: calc(100% - 2rem) }
}
