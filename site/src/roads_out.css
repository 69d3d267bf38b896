.whereabouts { position: relative; text-align: center; }
.stop { position: absolute; bottom: calc(100% + 0.6rem); left: 50%; translate: -50%; background: var(--desk); color: var(--paper); white-space: nowrap; }
.whereabouts h2 { margin: 0; font-size: 1.4rem; }
.whereabouts p { margin: 0; color: var(--faded); font-style: italic; }

.roads-out { display: grid; gap: 5px; margin: 0; padding: 0; list-style: none; outline: none; }

li button {
  display: flex;
  align-items: center;
  gap: 0.5rem;
  width: 100%;
  padding: 0.28rem 0.7rem;
  border-radius: 3px;
  background: var(--paper);
  color: var(--ink);
  transition: background 0.15s, opacity 0.3s;
}
li button:hover { background: #fff8e4; }
li button[aria-disabled="true"] { opacity: 0.55; }
li button svg { width: 1.1rem; height: 1.1rem; fill: var(--vermilion); }
.days { margin-left: auto; font-size: 0.95rem; font-style: italic; }

@media (max-width: 58rem) {
  li button { gap: 0.3rem; padding: 0.45rem 0.4rem; font-size: 0.9rem; }
  .days { font-size: 0.8rem; line-height: 1.1; text-align: right; }
  .stop { position: static; translate: none; }
}

/* The days have a line of their own, so a doubt's longer words can't wrap and shift the page. */
@media (max-width: 30rem) {
  li button { flex-wrap: wrap; justify-content: start; row-gap: 0; padding-block: 0.3rem; line-height: 1.2; }
  .days { flex-basis: 100%; text-align: left; }
}
