@import "stet/look";

@palette { color: #f2b661 }

/* It's always night here, so the page is dark whatever the device prefers. */
:root {
  color-scheme: dark;
  --radius: 12px;
  --font-heading: "Iowan Old Style", "Palatino Linotype", Palatino, Georgia, "Liberation Serif", serif;
}

:root:has(.dark), .dark {
  --background: #14101f;
  --card: #1e1930;
  --popover: #241e39;
  --muted: #282140;
  --secondary: #2e2749;
  --accent: #382f57;
  --border: #352d50;
  --foreground: #f6efe6;
  --muted-foreground: #b5abc9;

  --portion: #ff6b81;
  --kin: #72d8c6;
  --friend: #ffcb74;
  --favor: #d49bff;
  --groomed: #9d93ba;
  --advice: #8fd0ff;
}

/* Each bat's colors, for her drawings and her streams. */
.alba   { --fur: #b3aab0; --pale: #f1eae6; --wing: #7c8db8; }
.bruma  { --fur: #978c9b; --pale: #e2d8dc; --wing: #5a9cc4; }
.canela { --fur: #c07a47; --pale: #f4d2a8; --wing: #c9583e; }
.dulce  { --fur: #cf9560; --pale: #fae3c0; --wing: #d9913a; }
.eco    { --fur: #93685c; --pale: #e0bfad; --wing: #96508f; }
.fresa  { --fur: #b27c70; --pale: #f6d6c8; --wing: #d55f8b; }
.greta  { --fur: #77707f; --pale: #d3cbd2; --wing: #3f8f88; }
.haba   { --fur: #b39a6c; --pale: #f2e4c2; --wing: #7a9e48; }
.isla   { --fur: #8d6b52; --pale: #dcc0a2; --wing: #7767cc; }

h1, h2, h3 { font-family: var(--font-heading); font-weight: 600; letter-spacing: 0; }
h1, h2, h3, p { margin: 0; }

.page { max-width: min(1560px, max(1100px, 176vh)); margin: 0 auto; padding: 10px 20px 16px; }

.sanctuary { display: grid; grid-template-columns: minmax(0, 1fr) 350px; gap: 12px; }
.keeping { display: grid; gap: 12px; align-content: start; min-width: 0; }

.panel { background: var(--card); border: 1px solid var(--border); border-radius: 18px; padding: 14px 18px; }
:where(.panel) h2 { font-size: 1.3rem; }

dialog.confirm p { white-space: pre-line; }

@media (max-width: 1050px) {
  .sanctuary { grid-template-columns: minmax(0, 1fr); }
}

@media (max-width: 640px) {
  /* What's scrolled to has to clear the button that's fixed at the bottom. */
  html { scroll-padding-bottom: 72px; }
  .page { padding: 6px 10px 72px; }
  .panel { padding: 14px; }
}

@media (prefers-reduced-motion: reduce) {
  *, *::before, *::after { animation: none !important; transition: none !important; }
}
