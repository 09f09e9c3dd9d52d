.notice { display: flex; flex-wrap: wrap; align-items: center; gap: 0.85rem; padding: 1rem; border-color: var(--signal) }
.notice p { flex: 1 1 12rem; margin: 0 }
.notice a { color: inherit; font-weight: 600 }
.notice small { display: block; color: var(--muted-foreground) }

.kinds { display: flex; gap: 0.5rem; margin: -0.25rem -0.25rem 0.75rem; padding: 0.25rem; overflow-x: auto; scrollbar-width: none }
.kinds button { flex: none; border-radius: 2rem }
.kinds [aria-pressed=true] { border-color: transparent; background: var(--primary); color: var(--primary-foreground) }

.things { display: grid; grid-template-columns: repeat(auto-fill, minmax(min(19rem, 100%), 1fr)); gap: 1rem; padding: 0; list-style: none }
.things li { display: grid; margin: 0 }
.thing { display: grid; grid-template: 1fr auto / auto 1fr; gap: 0.85rem; padding: 1rem; color: inherit; text-decoration: none }
a.thing:hover { border-color: var(--primary); box-shadow: 0 0 0 1px var(--primary) }
.thing hgroup { display: block; align-self: center }
.thing :is(h2, p) { margin: 0 }
.thing h2 { font-size: 1.05rem }
.thing hgroup p { font-size: 0.875rem }

.place { display: flex; grid-column: 1 / -1; align-items: end; justify-content: space-between; gap: 0.5rem; padding-top: 0.75rem; border-top: 1px dashed var(--border) }
.place small { display: block; color: var(--muted-foreground) }
.badges { display: grid; flex: none; justify-items: end; gap: 0.25rem }
