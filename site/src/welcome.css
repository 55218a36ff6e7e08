.welcome {
  display: grid;
  grid-template-columns: repeat(auto-fit, minmax(min(19rem, 100%), 1fr));
  gap: 2rem 4rem;
  align-items: center;
  padding-block: clamp(.5rem, 9vh, 6rem) clamp(.5rem, 5vh, 3rem);
}

h1 { font-size: clamp(2.1rem, 5vw, 3.2rem); line-height: 1.1 }
.lead { color: var(--muted-foreground); font: 1.2rem/1.5 var(--font-book) }
form { padding: 2rem; border-inline-start: 6px solid var(--primary) }
form :global(input) { height: 3rem; font: 1.15rem ui-monospace, "DejaVu Sans Mono", monospace; text-transform: uppercase }
form button { height: 2.75rem }

.steps {
  display: grid;
  grid-template-columns: repeat(auto-fit, minmax(min(14rem, 100%), 1fr));
  gap: 1.5rem 2.5rem;
  padding: 1.75rem 0 0;
  border-top: 3px double var(--rule-red);
  list-style: none;
}

.steps li { margin: 0; counter-increment: step }
.steps h2 { margin-bottom: .3rem; font-size: 1.2rem }
.steps h2::before { content: counter(step) ". "; color: var(--red-ink) }
.steps p { color: var(--muted-foreground) }
