@import "stet/look";

@palette { color: #a5361f; gray: warm }

:root {
  color-scheme: light;
  --font-sans: "Iowan Old Style", "Palatino Linotype", Palatino, "Book Antiqua", Georgia, serif;
  --font-heading: var(--font-sans);
  --font-size: 16px;
  --radius: 4px;
  --ink: #3a2717;
  --desk: #241a13;
  --paper: #f3e7c8;
}

body { background: var(--desk); color: var(--paper); }
