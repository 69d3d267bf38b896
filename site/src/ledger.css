.ledger { width: min(48rem, 100%); margin: 1rem auto 0; padding: 0.8rem 1.25rem; border-radius: 4px; background: var(--desk); }
h3 { margin: 0 0 0.5rem; font-size: 1.25rem; font-variant: small-caps; font-weight: normal; letter-spacing: 0.04em; text-align: center; }
