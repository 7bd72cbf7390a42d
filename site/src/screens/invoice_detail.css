.invoice {
  display: grid;
  gap: 1.5rem;
  padding: clamp(0.75rem, 4vw, 2rem);
  border: 1px solid var(--border);
  background: var(--paper);
}
.invoice :is(p, table) { max-width: none; margin: 0 }

.sender > *, .addressee > * { display: block; width: fit-content; overflow-wrap: anywhere }
.addressee a { font-size: 1.1rem; font-weight: 600 }

th, td { white-space: normal }
.total { font-size: 1.1rem; font-weight: 700; text-align: end; break-before: avoid }
.request { overflow-wrap: anywhere; break-before: avoid }

@media (max-width: 40rem) { th, td { padding-inline: 0.3rem } }

@media print {
  .invoice { display: block; padding: 0; border: none; background: none }
  .invoice table { margin-block: 1.5rem }
  .invoice .sender { margin-bottom: 1.5rem }
  .invoice .request { margin-top: 1.5rem }
  a { color: inherit; text-decoration: none }
}
