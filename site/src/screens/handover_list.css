.planner {
  display: grid;
  grid-template-columns: repeat(auto-fit, minmax(min(100%, 23rem), 1fr));
  align-items: start;
  gap: 1.25rem;
}

.stack { --gap: 0.75rem }

.suggestion { position: relative; display: grid; gap: 0.3rem; padding: 1rem 1rem 1rem 3.25rem }
.suggestion:is(:hover, :focus-within) { border-color: var(--primary) }
.suggestion h2 { font-size: 1.15rem }
.suggestion > * { margin: 0 }

.rank {
  position: absolute;
  inset: 1rem auto auto 1rem;
  width: 1.5rem;
  border-radius: 50%;
  background: var(--foreground);
  color: var(--background);
  font-weight: 700;
  line-height: 1.5rem;
  text-align: center;
}
