@import "stet/look";

@palette { color: #d9a93f; gray: warm }

:root {
  --font-sans: "Iowan Old Style", "Palatino Linotype", Palatino, "Book Antiqua", Georgia, serif;
  --font-heading: var(--font-sans);
  --font-size: 16px;
  --radius: 4px;
  --ink: #3a2717;
  --pencil: #4f5866;
  --desk: #241a13;
  --paper: #f3e7c8;
  --faded: #c2ad88;
  --gold: #ecc463;
  --vermilion: #b5361c;
  --road-taken: #e4502f;
  --road-better: #2f9e6b;
}

/* The page is always dark, and the look's grays are warmed to match the desk. */
:root.dark {
  --background: #241a13;
  --foreground: #f3e7c8;
  --card: #2f2218;
  --popover: #2f2218;
  --secondary: #4a3623;
  --muted: #3b2a1d;
  --muted-foreground: #c2ad88;
  --border: #4a3826;
}

body { position: relative; background: var(--desk); color: var(--paper); }

/* The paper's grain is a layer of its own over the page, so it isn't painted again as the map bends. */
body::after {
  content: "";
  position: absolute;
  inset: 0;
  background: url(/grain.svg);
  opacity: 0.7;
  pointer-events: none;
  will-change: transform;
}
