ol { margin: 0; padding: 0; list-style: none }
p { margin: 0 }
small { display: block; color: var(--muted-foreground) }

.stop { position: relative; display: grid; grid-template-columns: 2rem minmax(0, 1fr) 5rem 14.5rem; align-items: center; gap: 0.6rem 1rem; margin: 0; padding: 0.75rem 1.25rem }
.room { display: flex; flex-wrap: wrap; align-items: center; gap: 0.1rem 0.5rem }
.finds small { margin-top: 0.2rem }
.search { font-weight: 600 }
.answers { display: grid; grid-template-columns: 1fr 1fr; gap: 0.5rem }
.answers button { padding-inline: 0.5rem; white-space: nowrap }

/* A dotted trail leads from each room's number to the next. */
.place-number { z-index: 1; display: grid; place-items: center; height: 2rem; border: 2px solid var(--border); border-radius: 1rem; background: var(--background); font-size: 0.85rem; font-weight: 650 }
.to-search .stop:not(.first)::before { content: ""; position: absolute; inset-block: 0; inset-inline-start: calc(2.25rem - 1px); border-inline-start: 2px dotted var(--input) }

.first { margin-bottom: 0.25rem; padding-block: 1.5rem; border-radius: 1rem; background: var(--signal); color: var(--ink); --bar-color: var(--ink) }
.eyebrow { font-size: 0.75rem; font-weight: 700; letter-spacing: 0.1em; text-transform: uppercase }
.first strong { font-size: 1.75rem; font-weight: 750; line-height: 1.2; letter-spacing: -0.01em }
.first small { color: inherit }
.first .badge { border-color: transparent; background: #14233a22; color: inherit }
.first button { min-height: 3rem; border: 1.5px solid var(--ink); outline-color: var(--ink); background: none; color: inherit }
.first :is(.found, .place-number) { border-color: var(--ink); background: var(--ink); color: white }

.searched { border-radius: 1rem; background: var(--muted); --bar-color: var(--muted-foreground) }
.searched button { background: var(--card) }
.searched strong { color: var(--muted-foreground); text-decoration: line-through }
.searched .search { font-weight: normal }

@media (width < 42rem) {
  .stop { grid-template-columns: 2rem minmax(0, 1fr) 3.5rem; column-gap: 0.75rem }
  .answers { grid-column: 2 / -1 }
  .first .answers { grid-column: 1 / -1; margin-top: 0.5rem }
}
