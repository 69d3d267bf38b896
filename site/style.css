@import "stet/look";

@palette { color: #d9a93f; gray: warm }

:root {
  color-scheme: dark;
  --font-sans: "Iowan Old Style", "Palatino Linotype", Palatino, "Book Antiqua", Georgia, serif;
  --font-heading: var(--font-sans);
  --font-size: 16px;
  --radius: 4px;
  --ink: #3a2717;
  --desk: #241a13;
  --paper: #f3e7c8;
  --faded: #c2ad88;
  --gold: #ecc463;
  --vermilion: #b5361c;
}

body { background: var(--desk); color: var(--paper); }
