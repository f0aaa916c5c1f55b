.start {
  display: flex;
  flex-wrap: wrap;
  align-items: center;
  gap: 1.25rem 2.5rem;
  padding: 1.75rem 2rem;
  border-radius: calc(var(--radius) * 1.5);
  background: radial-gradient(circle at 0 0, #7c2d12, transparent 70%), #1c1412;
  color: #fff7ed;
}
.start > :first-child { flex: 1 1 16rem }
.start :is(h2, p) { margin: 0 }
.start h2 { font-size: 1.75rem; font-weight: 800 }
.start :is(p, small) { color: #e7d8cd }
.start button { min-block-size: 3rem; padding-inline: 1.5rem; font-size: 1rem }

.supply { display: grid }
.supply b { font-size: 1.2rem }
