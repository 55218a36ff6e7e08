@import "stet/look";

/* Bookbinder's green, on warm paper. */
@palette { color: #2f5d46; gray: warm }

:root {
  --radius: 6px;
  --font-size: 15px;
  --font-book: "Iowan Old Style", "Palatino Linotype", Palatino, Georgia, "Liberation Serif", serif;
  --font-heading: var(--font-book);
  --background: light-dark(#f8f3e7, #1a1713);
  --sidebar: light-dark(#f8f3e7, #1a1713);
  --card: light-dark(#fffdf6, #221e18);
  --popover: light-dark(#fffdf6, #26221b);
  --muted: light-dark(#f6f0e1, #2a251e);
  --secondary: light-dark(#f2ead7, #302a22);
  --accent: light-dark(#f0e7d1, #342e25);
  --border: light-dark(#e2d7bd, #3d362b);
  --rule-blue: light-dark(#c5d3d9, #36414a);
  --rule-red: light-dark(#d69a8c, #7a463c);
  --blue-ink: light-dark(#27477a, #a9c4f0);
  --red-ink: light-dark(#9a2f1f, #f0a392);
}

h1 { font-size: 2rem; overflow-wrap: anywhere }
h2 { font: 600 1.35rem/1.3 var(--font-book) }
.brand { display: flex; gap: .5rem; align-items: center; color: inherit; font: 600 1.1rem var(--font-book); text-decoration: none }
.eyebrow { color: var(--red-ink); font-size: .75rem; font-weight: 700; letter-spacing: .1em; text-transform: uppercase }
.stats { margin-bottom: .5rem }
.stats dd { overflow-wrap: anywhere }
.stats dd:first-of-type { font-size: clamp(1.35rem, 4vw, 1.75rem); font-family: var(--font-book); font-variant-numeric: lining-nums }
.fields { display: grid; grid-template-columns: 1fr 1fr; gap: .75rem; align-items: start }
.fields > :nth-child(3) { grid-column: 1 / -1 }
.columns > form { max-width: none; align-self: start }
.account-link { display: flex; gap: .5rem; align-items: center; color: inherit; text-decoration: none }
.short-form { max-width: 28rem }
td small { display: block; color: var(--muted-foreground) }

.door { --gap: 1.5rem; max-width: 26rem; margin-inline: auto; padding: 12vh 1rem 2rem }
.shell .door > .brand { display: none }
.door > .brand { justify-content: center }
.sign-in { width: 100%; max-width: 24rem; margin-inline: auto }
.signed-out { visibility: hidden }
.sign-in-again { width: 26rem; border: 0; background: none; box-shadow: none }
.sign-in-again[open] { display: grid; gap: 1rem }
.sign-in-again > .row { order: -1 }
.sign-in-again::backdrop { background: var(--background) }
fieldset[name=code] { display: contents }

/* The grantee's side. */
.public { max-width: 68rem; margin-inline: auto }
.public > header { display: flex; gap: 1rem; align-items: center; justify-content: space-between; min-height: 4rem; padding-inline: clamp(1rem, 3vw, 2rem) }

/* The buttons and forms under a line. */
.actions { --gap: .25rem .4rem; min-height: 1.5rem }
.actions .pair { --gap: .4rem; flex-wrap: nowrap }
.actions .ghost { padding-inline: .2rem }
.actions .link { color: var(--muted-foreground); font-size: .85rem }
.actions .accept { padding-inline: .5rem; background: var(--success-soft); color: var(--success); box-shadow: inset 0 0 0 1px color-mix(in srgb, var(--success) 35%, transparent) }
.clear-lines, .invite-lines { justify-content: end; padding-block: .25rem }
.line-form > p { margin: 0 }
.public .alert { max-width: none }
.line-form { gap: .6rem; padding-block: .25rem }
@media print { .actions, .clear-lines, .invite-lines, .line-form, main > header > :is(button, .button) { display: none } }

.closing { align-self: start; justify-items: start; align-items: start }
.daybook p, .closing p, .invitation p, .book-table p, .whom-to-tell { margin: 0; overflow-wrap: anywhere }
.daybook hgroup svg { display: inline; vertical-align: -.1em }
.written { color: var(--blue-ink); font: italic 1.02rem/1.35 var(--font-book); white-space: pre-line }

/* The desk's tables. */
.book-table { margin-inline: 0; padding-inline: .5rem; border: 1px solid var(--border); border-inline-start: 6px solid var(--primary); border-radius: 3px 8px 8px 3px; background: var(--card); --row-background: var(--card) }
.book-table th { height: 3rem; background: var(--card) }
.book-table td { border-color: var(--rule-blue) }
.name { font: 600 1.08rem/1.4 var(--font-book) }
.sum { font: 1.05rem var(--font-book); font-variant-numeric: tabular-nums lining-nums }
td small.flag { color: var(--red-ink); font: italic .95rem/1.5 var(--font-book) }
