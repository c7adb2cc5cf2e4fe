@import "stet/look";

@palette { color: #a82a2a; gray: warm }

:root {
  --ink: #2e1f1c;
  --font-heading: "Iowan Old Style", "Palatino Linotype", Palatino, Georgia, "Liberation Serif", serif;
}
