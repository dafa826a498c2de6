@import "stet/look";

@palette { color: #f6b754; gray: cool }

/* The page is used at night, so on a screen it's always dark. */
:root {
  --font-size: 15px;
  --radius: 10px;
  --font-heading: "Iowan Old Style", "Palatino Linotype", Palatino, Georgia, serif;
  --night: #0d1422;
  --panel: #151f33;
  --raised: #1e2b45;
  --line: #2b3a58;
  --lamp: #f6b754;
  --good: #7fd6a8;
  --check: #c9b3ff;
  --late: #ff9c8a;
  --dim: #a5b3cc;
}

@media screen {
  :root {
    --background: var(--night);
    --card: var(--panel);
    --popover: var(--panel);
    --muted: var(--raised);
    --accent: var(--line);
    --secondary: #263553;
    --border: var(--line);
    --muted-foreground: var(--dim);
  }
}

h1, h2, h3, p { margin: 0 }
h1, h2 { font-family: var(--font-heading); font-weight: 600; letter-spacing: 0 }
h1:focus { outline: none }

.panel {
  background: var(--panel);
  border: 1px solid var(--line);
  border-radius: 16px;
}

.eyebrow {
  color: var(--lamp);
  font-size: .75rem;
  font-weight: 600;
  letter-spacing: .08em;
  text-transform: uppercase;
}

.large { min-height: 3rem; padding-inline: 1.25rem; font-size: 1rem; font-weight: 600 }

/* A large answer, which fills its row. */
.choice {
  justify-content: flex-start;
  gap: .75rem;
  width: 100%;
  height: auto;
  min-height: 3.25rem;
  padding: .5rem 1rem;
  background: var(--raised);
  border: 1px solid var(--line);
  font-size: 1rem;
  text-align: start;
  white-space: normal;
}
.choice:hover, .choice[aria-pressed="true"] { border-color: var(--lamp) }
.choice.quiet { background: none; border-style: dashed; border-color: var(--dim) }
.choice svg { width: 1.25rem; height: 1.25rem; color: var(--lamp) }

.needs-check {
  padding: .75rem 1rem;
  border-radius: var(--radius);
  background: color-mix(in srgb, var(--check) 12%, transparent);
  border-inline-start: 3px solid var(--check);
}
.needs-check strong { color: var(--check) }

/* When there's a slip, that's all that is printed. */
@media print {
  :root { color-scheme: light }
  body:has(.paper) :not(.paper, .paper *, :has(.paper)) { display: none }
  body:has(.paper), body :has(.paper) { display: block; padding: 0; border: 0; background: none }
}
