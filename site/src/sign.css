.title { font: italic 700 1em var(--font-heading); fill: #7d1c22; text-anchor: middle; }
