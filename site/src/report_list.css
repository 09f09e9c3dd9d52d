li { flex-wrap: nowrap; align-items: start; gap: 0.75rem }
li > div { flex: 1; min-width: 0 }
strong { font-weight: 550 }
q { display: block }
.outcome { display: grid; flex: none; place-items: center; width: 2rem; height: 2rem; border-radius: 50%; background: var(--muted); color: var(--muted-foreground) }
.outcome.seen { background: light-dark(#dcf3e3, #173a26); color: light-dark(#146c37, #7ddba0) }
