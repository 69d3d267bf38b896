.ledger { width: min(48rem, 100%); margin: 1rem auto 0; padding: 0.8rem 1.25rem; border-radius: 4px; background: var(--desk); }
h3 { margin: 0 0 0.5rem; font-size: 1.25rem; font-variant: small-caps; font-weight: normal; letter-spacing: 0.04em; text-align: center; }

/* At this width the table's rows become cards. Each is cut down to two lines, with the road and its
   teller above the days. */
@media (max-width: 48rem) {
  .ledger { padding-inline: 0.5rem; }
  .ledger :global(tbody tr:has(td[data-label])) {
    display: grid;
    grid-template-columns: repeat(3, 1fr);
    gap: 0;
    padding: 0.2rem 0;
    font-size: min(0.875rem, 3.7vw);
  }
  .ledger :global(td[data-label]) { grid-row: 2; align-self: baseline; margin: 0; padding: 0; font-size: 1em; line-height: 1.25; white-space: nowrap; }
  .ledger :global(td[data-label]::before) { position: static; float: none; display: inline; margin: 0 0.3em 0 0; font-size: 0.9em; }
  .ledger :global(td[data-label="Road"]) { grid-area: 1 / 1 / 2 / 3; font-size: 1.1em; }
  .ledger :global(td[data-label="Told by"]) { grid-area: 1 / 3; }
}
