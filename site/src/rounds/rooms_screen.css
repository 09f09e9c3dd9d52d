.tiles { display: grid; grid-template-columns: repeat(auto-fill, minmax(10.5rem, 1fr)); gap: 0.6rem }
.tile { display: grid; align-content: start; gap: 0.5rem; min-height: 4rem; padding: 0.75rem; border: 1px solid transparent; border-radius: var(--radius); background: var(--muted); color: inherit; text-decoration: none }
.occupied { border-color: var(--border); background: var(--card) }
.tile:hover { border-color: var(--primary) }
.occupant { display: flex; align-items: center; gap: 0.4rem; font-size: 0.85rem; --picture-size: 1.6rem }
