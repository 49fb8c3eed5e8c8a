@import "stet/look";

@palette { color: #f2a65a }

:root {
  color-scheme: dark;
  --radius: 10px;
  --font-mono: ui-monospace, "SF Mono", "Cascadia Mono", Menlo, Consolas, "Liberation Mono", monospace;

  --space: #14121c;
  --panel: #1e1b2a;
  --well: #171522;
  --line: #37324a;
  --text: #f1ebe1;
  --dim: #aaa3bd;
  --paper: #f6ecd9;
  --ink: #231d2e;
  --amber: #f2a65a;

  /* Where a die can go. */
  --left: #62c8f2;
  --right: #c9a2ff;
  --deeper: #f7a8cd;
  --battery: #f5d457;
  --stop: #ff9a76;

  /* What can come of it. */
  --good: #6fdc9c;
  --weak: #8d87a3;
  --bad: #ff7a7a;
}

/* Stet's dialogs, toasts and buttons take their colors from these. Only the dark ones are used. */
:root, .dark {
  --background: light-dark(#fff, #14121c);
  --card: light-dark(#fff, #1e1b2a);
  --popover: light-dark(#fff, #1e1b2a);
  --accent: light-dark(#f4f4f4, #2a2639);
  --secondary: light-dark(#f4f4f4, #2f2a41);
  --border: light-dark(#ddd, #37324a);
}

.app { max-width: 1360px; margin: 0 auto; padding: 0 16px 24px }

.masthead { display: flex; align-items: center; gap: 8px; min-height: 56px }
.masthead h1 { margin: 0 auto 0 0; font-size: 1.25rem; letter-spacing: -0.01em }
.masthead em { color: var(--amber); font-style: normal }

.panel { min-width: 0; padding: 12px 14px; border: 1px solid var(--line); border-radius: 14px; background: var(--panel) }

/* The place of an instruction in its orders. */
.ordinal {
  display: inline-grid;
  flex: none;
  place-items: center;
  width: 1.4rem;
  height: 1.4rem;
  border-radius: 50%;
  background: var(--tone);
  color: var(--ink);
  font: 700 0.8rem var(--font-mono);
}

.eyebrow {
  margin: 0;
  color: var(--dim);
  font: 600 0.72rem/1.4 var(--font-mono);
  letter-spacing: 0.09em;
  text-transform: uppercase;
}

/* Each site's sky and hills. */
.site-shoal { --zenith: #35285c; --haze: #b8607a; --horizon: #ffbf85; --hills: #70394f }
.site-dunes { --zenith: #5a2c4a; --haze: #d9703f; --horizon: #ffd27d; --hills: #8f452f }
.site-crater { --zenith: #2b3560; --haze: #8f7fae; --horizon: #f6d5c0; --hills: #625275 }
.site-lakebed { --zenith: #17394d; --haze: #4f8f8b; --horizon: #f0dda0; --hills: #3f5358 }
.site-pass { --zenith: #121738; --haze: #3d508f; --horizon: #b9c8ee; --hills: #2f3358 }

.tone-left { --tone: var(--left) }
.tone-right { --tone: var(--right) }
.tone-deeper { --tone: var(--deeper) }
.tone-battery { --tone: var(--battery) }
.tone-stop { --tone: var(--stop) }

@media (max-width: 560px) {
  .app { padding-inline: 10px }
  .masthead { gap: 0 }
  .masthead h1 { font-size: 1.1rem }
  .masthead .caption { position: absolute; width: 1px; height: 1px; overflow: hidden; clip-path: inset(50%) }
}

@media (prefers-reduced-motion: reduce) {
  *, ::before, ::after { animation: none !important; transition: none !important }
}
