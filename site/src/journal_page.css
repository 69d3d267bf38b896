.journal {
  flex: 1;
  min-height: 5.5rem;
  overflow-y: auto;
  overflow-anchor: none;
  padding: 0.2rem 0.8rem;
  border-radius: 3px;
  background: #0000003d;
  font-size: 0.95rem;
  line-height: 1.35;
}
ol { margin: 0; padding: 0; list-style: none; }
li { margin: 0; padding: 0.45rem 0; border-bottom: 1px solid #ffffff14; color: var(--faded); }
li:first-child { color: var(--paper); }
li.mood-tall_tale { color: #ffab92; }
li.mood-twins { color: var(--gold); }
.advice p { margin: 0.45rem 0; color: var(--faded); }
.advice b { color: var(--gold); }

@media (prefers-reduced-motion: no-preference) {
  li { animation: write 0.7s; }
}
@keyframes write {
  from { opacity: 0; translate: 0 -0.5rem; }
}

@media (max-width: 58rem) {
  .journal { grid-column: 1 / -1; max-height: 14rem; }
}
