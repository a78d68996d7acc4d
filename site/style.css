@import "stet/look";

@palette { color: #5a3517; gray: warm }

/* The inks and papers. Each view's own rules are in the sheet beside it. */
:root {
  --ink: #43280f;
  --faded-ink: #6b4c2c;
  --rule: #c9b189;
  --paper: #efe1c0;
  --paper-light: #f9f0d9;
  --paper-dark: #e4d1a8;
  --red: #962f1b;
  --ochre: #80560a;
  --green: #43602b;
  --radius: 3px;
  --font-size: 17px;
  --font-sans: "Iowan Old Style", "Palatino Linotype", Palatino, "Book Antiqua", "Times New Roman", serif;
  --font-heading: var(--font-sans);
}

/* Stet's widgets are printed in the same inks. */
:root, .almanac {
  --background: var(--paper);
  --foreground: var(--ink);
  --card: var(--paper-light);
  --card-foreground: var(--ink);
  --popover: var(--paper-light);
  --popover-foreground: var(--ink);
  --muted: var(--paper-dark);
  --muted-foreground: var(--faded-ink);
  --secondary: var(--paper-dark);
  --secondary-foreground: var(--ink);
  --accent: var(--paper-dark);
  --border: var(--rule);
  --input: var(--faded-ink);
  --primary: var(--ink);
  --primary-foreground: var(--paper-light);
  --destructive: var(--red);
}

.wash-pearl { --wash: #c4a67c; }
.wash-blue { --wash: #8499a6; }
.wash-golden { --wash: #e2b33c; }
.wash-pink { --wash: #e0988a; }
.wash-phoenix { --wash: #b9834f; }
.wash-king { --wash: #8d7257; }

.verdict-unjudged { --verdict: var(--faded-ink); }
.verdict-earning { --verdict: var(--green); }
.verdict-slowing { --verdict: var(--ochre); }
.verdict-tired { --verdict: var(--red); }

/* The paper is laid, foxed here and there, and darker toward its edges. */
body {
  min-height: 100dvh;
  background:
    radial-gradient(circle at 14% 22%, #a9763022, transparent 3.5rem) 0 0 / 37rem 41rem,
    radial-gradient(circle at 71% 9%, #a976301c, transparent 2rem) 0 0 / 29rem 53rem,
    repeating-linear-gradient(#6b4c2c07 0 1px, transparent 1px 4px),
    var(--paper);
  box-shadow: inset 0 0 4rem #8a5a2038;
}

.almanac { max-width: 70rem; margin: auto; padding: 0.75rem 0.9rem 5.5rem; background: none; color: var(--ink); }
h1, h2, h3, p, figure { margin: 0; }
ul, ol { margin: 0; padding: 0; list-style: none; }
li { margin: 0; }
section { display: grid; grid-template-columns: minmax(0, 1fr); align-content: start; gap: 0.7rem; margin-top: 1.3rem; }
button { touch-action: manipulation; }
:where(button:not(.ghost, .link, .plain, [role], th *, .toast *)) { min-height: 44px; border: 1px solid var(--faded-ink); }

/* A section's heading sits between two double rules. */
section > h2 { display: flex; align-items: center; gap: 0.8rem; font-size: 1.2rem; font-variant: small-caps; letter-spacing: 0.08em; }
section > h2::before, section > h2::after { content: ""; flex: 1; border-top: 3px double var(--faded-ink); }

.note { max-width: 38rem; margin-inline: auto; color: var(--faded-ink); font-style: italic; line-height: 1.3; text-align: center; text-wrap: balance; }

/* A sheet is a slip of paper that slides up under the thumb. */
dialog.slip {
  width: min(100%, 28rem);
  max-height: 100dvh;
  margin-inline: auto;
  padding: 0.7rem 0.9rem max(0.6rem, env(safe-area-inset-bottom));
  border: 0;
  border-top: 4px double var(--ink);
  border-radius: 0;
  background: var(--paper);
}

dialog::backdrop { background: #2b190999; }

/* Notices come at the top, where they can't cover the keys. */
.toasts { --toasts-inset: 0.5rem 0.5rem auto auto; }

.centered { justify-self: center; }
[role="menuitem"] { min-height: 48px; }

/* The leaves' tabs stay at the foot of the window, in reach of a thumb. */
[role="tablist"] {
  position: fixed;
  inset: auto 0 0;
  z-index: 5;
  justify-content: center;
  gap: 0;
  padding-bottom: env(safe-area-inset-bottom);
  border-top: 3px double var(--ink);
  background: var(--paper-dark);
}

[role="tab"] {
  flex: 0 1 10rem;
  justify-content: center;
  height: 52px;
  padding: 0;
  border: 0;
  border-radius: 0;
  box-shadow: none;
  color: var(--ink);
  font-size: 1.1rem;
  font-variant: small-caps;
}

[role="tab"][aria-selected="true"] { background: var(--ink); color: var(--paper-light); }
[role="tabpanel"] { padding: 0; }

/* On a wide screen, two sections face each other like the pages of a book. */
.spread { display: grid; grid-template-columns: repeat(auto-fit, minmax(min(24rem, 100%), 1fr)); column-gap: 2.5rem; }
