.lost-days { width: min(48rem, 100%); margin: 0 auto; }
h3 { margin: 0 0 0.5rem; font-size: 1.25rem; font-variant: small-caps; font-weight: normal; letter-spacing: 0.04em; text-align: center; }
ol, ul { margin: 0; padding: 0; list-style: none; }
ol { display: grid; gap: 5px; }
li { margin: 0; }

button { width: 100%; padding: 0.45rem 0.8rem; border: 1px solid var(--border); border-radius: 3px; background: #0000003d; text-align: left; white-space: normal; }
button:hover { background: #ffffff12; }
button[aria-current="true"] { border-color: var(--gold); color: var(--gold); }

.legend { display: flex; flex-wrap: wrap; justify-content: center; gap: 0.1rem 1.5rem; margin-top: 0.3rem; }
.legend li::before { content: ""; display: inline-block; width: 2rem; height: 0.6rem; margin-right: 0.5rem; }
.taken::before { background: var(--road-taken); }
.better::before { background: repeating-linear-gradient(to right, var(--road-better) 0 0.5rem, transparent 0 0.75rem); }
