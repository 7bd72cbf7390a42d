.paper {
  display: grid;
  gap: 1.5rem;
  padding: clamp(1.25rem, 4vw, 2rem);
  border: 1px solid var(--border);
  border-top: 3px dashed var(--border);
  background: var(--paper);
  box-shadow: 0 10px 24px -14px #0006;
}

header { display: flex; justify-content: space-between; align-items: center; gap: 1rem }
h2, p, dd { margin: 0 }

.stamp {
  padding: 0.2em 0.6em;
  border: 3px double;
  border-radius: 0.3em;
  color: var(--primary-text);
  font-weight: 800;
  letter-spacing: 0.12em;
  text-transform: uppercase;
  rotate: -7deg;
}
.stamp-disputed { color: light-dark(#96620a, #e3a11b) }
.stamp-void { color: light-dark(#c2402f, #f08576) }

.sides { display: grid; grid-template-columns: 1fr 1fr; gap: 1.5rem; margin: 0 }
.sides > div { display: block }
.sides a { font-size: 1.1rem; font-weight: 600; overflow-wrap: anywhere }
.sides small { display: block; color: var(--muted-foreground) }

ul { margin: 0; padding: 0; border-top: 1px solid var(--border) }
li {
  display: flex;
  flex-wrap: wrap;
  align-items: center;
  gap: 0.75rem;
  margin: 0;
  padding: 0.6rem 0;
  border-bottom: 1px solid var(--border);
}
li strong { flex: 1; font-size: 1.1rem; white-space: nowrap }

.note { font: italic 1.1rem var(--font-heading); overflow-wrap: anywhere }
.signatures span { margin-top: 2.5rem; padding-top: 0.3rem; border-top: 1px solid; color: var(--muted-foreground) }
