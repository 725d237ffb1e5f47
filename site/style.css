@import "stet/look";

@palette { color: #b83d29; gray: warm }

:root {
  --paper: #fbf5e6;
  --old-paper: #f3ead3;
  --rule: #dccfae;
  --ink: #33302a;
  --scarf: #b83d29;
  --serif: "Iowan Old Style", "Palatino Linotype", Palatino, Georgia, "Liberation Serif", serif;
  --font-heading: var(--serif);
}

body { margin: 0; background: var(--paper); color: var(--ink); }

/* The map is as wide as the window here, so a scroll bar would hide some of it. */
main { height: 100dvh; overflow: hidden auto; scrollbar-width: none; background: var(--paper); }
main.spread { display: flex; }

/* A given name may be one word that's wider than the screen. */
:is(.lines, .entry, .choice, .name, .waiting-name, .refusal) { overflow-wrap: anywhere; }

.stage { container-type: inline-size; display: flex; flex: none; flex-direction: column; }

.title-bar { display: flex; flex: none; align-items: center; gap: 8px; padding: 0 20px; }
.title-bar h1 { margin: 0 auto 0 0; font-size: clamp(17px, 5.2vw, 26px); font-style: italic; white-space: nowrap; }
.title-bar > button { flex: none; min-width: 6em; }
.title-bar [aria-pressed="true"] { background: var(--scarf); color: var(--paper); }
.title-bar:has(.waiting-name) :is(h1, .hint) { display: none; }
.title-bar .waiting-name { flex: 1; min-width: 0; padding-left: 4px; border-radius: var(--radius); }
.hint { margin: 0 8px 0 0; color: var(--muted-foreground); font-size: 13px; line-height: 1.25; text-align: end; }

@container (width < 860px) {
  .title-bar { padding: 0 12px; }
  .title-bar h1 { font-size: 21px; line-height: 1.1; white-space: normal; }
}

@container (width < 720px) {
  .hint { display: none; }
  .title-bar { gap: 4px; }
  .title-bar > button { flex-direction: column; gap: 0; min-width: 48px; height: 44px; padding: 0 6px; font-size: 12px; }
}

@container (width < 500px) {
  .title-bar h1 { font-size: 17px; }
}
