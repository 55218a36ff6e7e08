.ledger {
  --columns: 3rem minmax(0, 1fr) repeat(3, minmax(7rem, max-content));
  display: grid;
  grid-template-columns: var(--columns);
  padding-bottom: 1.25rem;
  border: 1px solid var(--border);
  border-inline-start: 6px solid var(--primary);
  border-radius: 3px 8px 8px 3px;
  background: var(--card);
  box-shadow: 0 2px 0 -1px var(--card), 0 2px 0 var(--border), 0 10px 24px -16px #5b431c66;
}

.ledger.with-margin { grid-template-columns: var(--columns) 19rem }
.ledger:not(.with-margin) .margin { display: none }

ol, .ruled { display: grid; grid-column: 1 / -1; grid-template-columns: subgrid }
ol { margin: 0; padding: 0; list-style: none; outline: 0 }

/* Blue lines run across the page, and red ones down it. */
.ruled { margin: 0; border-bottom: 1px solid var(--rule-blue); scroll-margin-top: 6rem; outline: 0 }
.ruled > * { padding: .7rem .8rem }
.particulars, .claimed, .accepted { border-inline-start: 1px solid var(--rule-red) }
.cost, .margin { border-inline-start: 3px double var(--rule-red) }

.headings {
  border-bottom: 3px double var(--rule-red);
  color: var(--muted-foreground);
  font-size: .72rem;
  font-weight: 600;
  letter-spacing: .08em;
  text-transform: uppercase;
}

.ruled.headings > * { padding-top: 1.1rem; font: inherit }

.folio { color: var(--muted-foreground); font-family: var(--font-book); text-align: end }
.entry > .folio { line-height: 1.6rem }
.particulars { display: grid; gap: .5rem; align-content: start; overflow-wrap: anywhere }
p, h3 { margin: 0 }
.controls:empty { display: none }
.heading { display: flex; gap: .7rem; align-items: baseline }
h3 { font: 600 1.12rem/1.6rem var(--font-book) }
.description, .blank { color: var(--muted-foreground) }
.description { margin-top: -.4rem }
.added { margin-top: -.4rem; color: var(--blue-ink); font: italic .95rem var(--font-book) }
.blank .particulars { padding-block: 2rem; font: italic 1.05rem var(--font-book) }
.reason, .thread p { white-space: pre-line }

.figure { text-align: end; white-space: nowrap }
.figure span { font: 1.08rem/1.6rem var(--font-book); font-variant-numeric: tabular-nums lining-nums }
.figure small { position: absolute; clip-path: inset(50%) }
.cost span { color: var(--muted-foreground) }
.entry .accepted span { font-weight: 600 }

.stamp {
  flex: none;
  margin-inline-start: auto;
  padding: .05rem .45rem;
  border: 1.5px solid;
  border-radius: 3px;
  color: var(--muted-foreground);
  font-size: .68rem;
  font-weight: 700;
  letter-spacing: .08em;
  text-transform: uppercase;
  rotate: -1.5deg;
}

[data-status=waiting] .stamp { border-style: dashed; rotate: none }
[data-status=accepted] :is(.stamp, .accepted) { color: var(--success) }
[data-status=disallowed] :is(.stamp, .accepted) { color: var(--red-ink) }
[data-status=queried] .stamp { color: var(--warning) }
[data-status=queried] { background: color-mix(in srgb, var(--warning-soft) 60%, transparent) }
:is([data-status=disallowed], [data-status=withdrawn]) .claimed span { text-decoration: line-through }
.entry:target .folio { background: var(--selected) }

.thread { display: grid; gap: .4rem; margin: 0; padding: 0; list-style: none }
.thread li { margin: 0; padding-inline-start: .7rem; border-inline-start: 2px solid var(--warning-mark) }
.thread .answer { border-color: var(--primary) }
.thread small { color: var(--muted-foreground) }

.margin { display: grid; gap: .7rem; align-content: start; overflow-wrap: anywhere }

.total > * { padding-block: .4rem }
.total .particulars { font: italic 1.05rem/1.6rem var(--font-book); text-align: end }
ol + .total > .figure { border-top: 1px solid var(--foreground) }
.total:last-child .figure span { border-bottom: 3px double; font-weight: 600 }

/* With less room, the margin's notes go under their line. */
@media (max-width: 68rem) {
  .ledger.with-margin { grid-template-columns: var(--columns) }
  .margin { grid-column: 2 / -1; border-inline-start: 1px solid var(--rule-red) }
  .entry .margin { border-top: 1px dotted var(--rule-red) }
  .headings .margin, .margin:empty { display: none }
}

@media (max-width: 44rem) {
  .ledger, .ledger.with-margin { grid-template-columns: repeat(3, minmax(0, 1fr)) }
  .headings, .folio, :is(.blank, .total) .figure:empty { display: none }
  .particulars, .margin { grid-column: 1 / -1 }
  .ruled > * { border-inline-start: 0 }
  .entry { row-gap: .5rem; padding-block: .7rem; border-bottom: 3px double var(--rule-blue) }

  /* The buttons go last, so that the figures and the margin are read before deciding. */
  .entry .particulars { display: contents }
  .entry .particulars > * { grid-column: 1 / -1; margin-inline: .8rem }
  .controls { order: 1 }
  .entry .figure { padding-block: 0; text-align: start; white-space: normal; overflow-wrap: anywhere }
  .figure small { position: static; display: block; clip-path: none; color: var(--muted-foreground) }
  .total { display: flex; align-items: end }
  .total .particulars { flex: 1; text-align: start }
  .total:not(ol + .total) small { display: none }
  ol + .total > .figure { border-top: 0 }
}
