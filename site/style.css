@import "stet/look";

@palette { color: #ffc933; gray: cool }

:root {
  color-scheme: dark;
  --radius: 10px;
  --font-heading: "Avenir Next Condensed", Bahnschrift, "Roboto Condensed", "Arial Narrow",
    "Liberation Sans Narrow", sans-serif;

  --background: var(--night);
  --popover: var(--panel);
  --card: var(--panel);
  --secondary: var(--raised);
  --muted: var(--raised);
  --accent: var(--line);
  --border: var(--line);

  --night: #11151f;
  --panel: #1a2030;
  --raised: #283146;
  --line: #2d364b;
  --prose: #c3cbdc;
  --faint: #9aa5bd;
  --safety: #ffc933;
  --clockwise: #ff8a3d;
  --counterclockwise: #45c4ff;
  --good: #5fe3a1;
  --bad: #ff5d6c;

  /* How long a push takes to pass from one crate to the next. */
  --ripple: 30ms;
}

body {
  background: radial-gradient(ellipse at 38% 40%, #1f2739, var(--night) 70%) fixed var(--night);
}

/* A question may quote a room's name, which needn't have a space in it. */
dialog.confirm { overflow-wrap: anywhere }

@media (prefers-reduced-motion: reduce) {
  *, ::before, ::after { animation: none !important; transition: none !important }
}
