@import "stet/look";

@palette { color: #f2b65a }

/* It's always night in this house, so the page has one set of colors. */
:root {
  --font-heading: "Iowan Old Style", "Palatino Linotype", Palatino, Georgia, "Liberation Serif", serif;
  --font-size: 15px;
  --radius: 10px;
  --night: #14121f;
  --panel: #1f1c30;
  --raised: #2b2742;
  --line: #3b3658;
  --cream: #f6ecd9;
  --dim: #b3accb;
  --lamp: #f2b65a;
  --right: #7fd0a8;
  --wrong: #f29082;
}

/* The look's buttons, tables and dialogs take the same colors. */
:root {
  --background: var(--panel);
  --card: var(--panel);
  --popover: var(--panel);
  --secondary: var(--raised);
  --muted: var(--raised);
  --accent: var(--line);
  --border: var(--line);
  --foreground: var(--cream);
  --muted-foreground: var(--dim);
}

body { background: var(--night) }

.app {
  max-width: 1360px;
  min-height: 100dvh;
  margin: auto;
  padding: 16px 24px 32px;
  background: none;
  color: var(--cream);
}

h1, h2, h3 { margin: 0; font-family: var(--font-heading); line-height: 1.15; letter-spacing: 0 }
h1 { font-size: 1.7rem; font-style: italic }
h2 { font-size: 1.65rem }
h3 { font-size: 1.15rem }
p { margin: 0 }

.masthead {
  display: flex;
  flex-wrap: wrap;
  align-items: center;
  justify-content: space-between;
  gap: 4px 20px;
  margin-bottom: 14px;
}

[role="tablist"] { width: 420px; max-width: 100%; margin: 0; gap: 0; justify-content: space-between }
[role="tabpanel"] { padding: 0 }

.layout { display: grid; grid-template-columns: minmax(0, 1fr) 420px; gap: 20px }
.theater { display: grid; grid-template-rows: auto 1fr; gap: 12px }

.panel {
  display: grid;
  grid-template-columns: minmax(0, 1fr);
  align-content: start;
  gap: 16px;
  padding: 20px;
  border-radius: 16px;
  background: var(--panel);
}

.panel hgroup { display: grid; gap: 6px }
.panel hgroup p, .note { color: var(--dim) }

.panel hgroup .eyebrow { color: var(--lamp); font-size: .78rem; letter-spacing: .12em; text-transform: uppercase }
.large { min-height: 46px; font-size: 1rem; font-weight: 600 }
.onward { display: flex; flex-wrap: wrap; gap: 10px }
.onward button { flex: auto }

/* A large button with a picture in it. */
.tile {
  border: 1.5px solid var(--line);
  border-radius: 12px;
  background: var(--raised);
  color: var(--cream);
  cursor: pointer;
  transition: background .15s, border-color .15s;
}

.tile:hover { background: var(--line) }

/* A toast goes over the scene, where there's nothing to press. */
.toasts { --toasts-inset: 6.5rem auto auto 1rem }

@media (max-width: 920px) {
  .app { padding: 12px 12px 24px }
  .layout { grid-template-columns: minmax(0, 1fr); gap: 12px }
  [role="tab"] { flex: auto; justify-content: center; min-width: 0; padding-inline: 0 }
  .theater { display: contents }
  .panel { padding: 14px; gap: 12px }
  h1, h2 { font-size: 1.35rem }
}

@media (max-width: 359px) { [role="tab"] { font-size: .82rem } }
@media (hover: none), (max-width: 480px) { kbd.shortcut { display: none } }

#heading, #upshot, #answers, #outcome, #drawing, #no-sound { scroll-margin-block: 4px 12px }

/* What's scrolled to mustn't end up under the scene, which is pinned on a phone. This is its height,
   and the 7 px of its border. */
@media (max-width: 520px) and (min-height: 600px) {
  html { scroll-padding-top: calc((100vw - 24px) * 560 / 960 + 7px) }
}
