@import "stet/look";

@palette { color: #a81c22; gray: warm }

/* A poster is printed once, so it has no dark mode. */
:root {
  color-scheme: only light;
  --red: #a81c22;
  --deep-red: #6d0f16;
  --gold: #f0bd45;
  --paper: #f8ebc9;
  --linen: #fffdf6;
  --ink: #2a1712;
  --faded-ink: #6a4c38;
  --navy: #22345c;
  --pencil: #1558d6;
  --skin: #f1c29c;
  --radius: 3px;
  --font-sans: "Iowan Old Style", "Palatino Linotype", Palatino, Georgia, "Liberation Serif", serif;
  --font-heading: Rockwell, "Rockwell Nova", Superclarendon, "DejaVu Serif", Georgia, serif;
  --font-size: 16px;
}
