@import "stet/look";

@palette { color: #f2b65a }

/* It's always night in this house, so the page has one set of colors. */
:root {
  --font-heading: "Iowan Old Style", "Palatino Linotype", Palatino, Georgia, "Liberation Serif", serif;
  --radius: 10px;
  --night: #14121f;
  --panel: #1f1c30;
  --raised: #2b2742;
  --line: #3b3658;
  --cream: #f6ecd9;
  --dim: #b3accb;
  --lamp: #f2b65a;
  --right: #7fd0a8;
  --wrong: #f29082;
}

body { background: var(--night) }

.app {
  max-width: 1360px;
  min-height: 100dvh;
  margin: auto;
  padding: 16px 24px 32px;
  background: none;
  color: var(--cream);
}

h1, h2, h3 { margin: 0; font-family: var(--font-heading); line-height: 1.15; letter-spacing: 0 }
h1 { font-size: 1.7rem; font-style: italic }
h2 { font-size: 1.65rem }
h3 { font-size: 1.15rem }
p { margin: 0 }

.masthead { margin-bottom: 16px }
.scene { display: block; width: 100%; border-radius: 16px }
