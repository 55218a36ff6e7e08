.toolbar, .letter { width: 100%; max-width: 44rem; margin-inline: auto }

.letter {
  display: grid;
  gap: 1.1rem;
  padding: clamp(1.25rem, 7vw, 4.5rem);
  border: 1px solid var(--border);
  border-top: 5px double var(--primary);
  background: var(--card);
  font: 1.15rem/1.6 var(--font-book);
  overflow-wrap: anywhere;
}

.letter > * { margin: 0 }
.letter h1 { font-size: 1.5rem }

.code {
  padding: 1rem .5rem;
  border: 1px dashed var(--input);
  font: 600 clamp(1.05rem, 4.5vw, 1.7rem) ui-monospace, "DejaVu Sans Mono", monospace;
  letter-spacing: .06em;
  text-align: center;
  user-select: all;
}

@media print {
  .toolbar { display: none }
  .letter { border-inline: 0; border-bottom: 0; background: none }
}
