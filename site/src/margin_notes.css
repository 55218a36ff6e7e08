.note { --ink: var(--primary-text); display: grid; gap: .35rem; padding-top: .15rem }
.note.alarm, .share-bar.alarm { --ink: var(--red-ink) }
.note.doubt { --ink: var(--warning) }
.note + .note { padding-top: .6rem; border-top: 1px dotted var(--input) }
p { margin: 0 }
.verdict { color: var(--ink); font: italic 1.02rem/1.3 var(--font-book) }
.detail { display: block; color: var(--muted-foreground); font-size: .82rem; line-height: 1.35 }
ul { display: grid; gap: .3rem; margin: 0; padding: 0; list-style: none }
.detail .link { font-size: inherit }
.mention { margin: 0; font-size: .85rem; line-height: 1.35 }

.share-bar { --ink: var(--primary-text); position: relative; display: flex; min-width: 6rem; height: .55rem; margin-block: .2rem; background: var(--secondary) }
.taken { background: var(--success) }
.asked { background: repeating-linear-gradient(135deg, var(--ink) 0 1.5px, transparent 1.5px 4.5px) }
.limit { position: absolute; inset-block: -.22rem; border-inline-end: 2px solid var(--foreground) }
