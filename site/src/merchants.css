.merchants {
  display: grid;
  grid-template-columns: repeat(6, minmax(0, 1fr));
  gap: 0.3rem;
  margin: 0;
  padding: 0;
  list-style: none;
}

button {
  --wax: #7d6848;
  display: grid;
  grid-template-columns: auto 1fr;
  align-content: center;
  align-items: center;
  gap: 0 0.45rem;
  width: 100%;
  padding: 0.2rem 0.4rem;
  border: 1px solid transparent;
  border-radius: 4px;
  color: var(--paper);
  font-size: 0.95rem;
  line-height: 1.1;
  text-align: left;
  white-space: nowrap;
}
button:hover, button[aria-pressed="true"] { background: #ffffff12; }
button[aria-pressed="true"] { border-color: var(--gold); }
em, small { color: var(--faded); font-size: 0.8rem; }

/* Every verdict has a line of its own, so a longer one can't make the row taller. */
em { display: block; }

.is-truthful { --wax: #4a7440; }
.is-truthful em { color: #a9cf93; }
.is-exaggerates { --wax: var(--vermilion); }
.is-exaggerates em { color: #ff9d82; }

.seal {
  grid-row: span 2;
  display: grid;
  place-items: center;
  width: 2rem;
  height: 2rem;
  border-radius: 48% 52% 46% 54% / 53% 47% 54% 46%;
  background: var(--wax);
  box-shadow: inset 0 0 0 3px var(--wax), inset 0 0 0 4px #0005, 0 1px 3px #000a;
  font-weight: bold;
  transition: background 0.6s, box-shadow 0.6s;
}

/* The box stands under the seal, and its word under the merchant's name. */
.doubt {
  display: flex;
  align-items: center;
  gap: 0.95rem;
  width: fit-content;
  min-height: 1.5rem;
  padding-inline: calc(0.9rem + 1px);
  color: var(--faded);
  font-size: 0.9rem;
  font-weight: normal;
  line-height: 1.1;
  cursor: pointer;
}
.doubt input { width: 1rem; height: 1rem; margin: 0; }
.doubt:has(:checked) { color: var(--gold); }
.doubt:has(:disabled) { cursor: default; }

@media (max-width: 58rem) {
  .merchants { row-gap: 0.7rem; }
  .doubt { min-height: 2rem; }
}
@media (max-width: 78rem) {
  .merchants { grid-template-columns: repeat(3, minmax(0, 1fr)); }
}
@media (max-width: 34rem) {
  .merchants { grid-template-columns: repeat(2, minmax(0, 1fr)); }
}
