.stats { grid-template-columns: repeat(3, 1fr) }
.suggestions { display: grid; grid-template-columns: repeat(auto-fill, minmax(min(26rem, 100%), 1fr)); gap: 1rem }
.suggestions button { margin-top: auto; background: var(--signal); color: var(--ink); font-weight: 600; white-space: normal }
.title { display: flex; align-items: center; gap: 0.85rem }
.title h2 { margin: 0; font-size: 1.1rem }

.shares { display: grid; gap: 0.75rem; --bar-color: var(--muted-foreground) }
.shares > div { display: grid; grid-template-columns: 1fr auto; gap: 0.25rem 1rem }
.shares :global(.bar) { grid-column: 1 / -1; height: 0.6rem }
.best { --bar-color: var(--primary) }

.holder { display: block; min-width: 8rem; margin-top: 0.25rem; white-space: normal }
