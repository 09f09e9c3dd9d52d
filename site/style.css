@import "stet/look";

/* The colors are a custodian's: the blue of overalls, and the yellow of a ladder. */
@palette { color: #1f4e8c; gray: warm }

:root {
  --radius: 10px;
  --font-size: 15px;
  --signal: #ffcf33;
  --ink: #14233a;
}

/* A name can be one long word. Everything inherits this, even a toast or a dialog. */
body { overflow-wrap: anywhere }

/* The frame */
.shell > header { overflow-wrap: normal }  /* Or its links would shrink under each other. */
.mark { display: grid; place-items: center; width: 2rem; height: 2rem; border-radius: 0.5rem; background: var(--signal) }
.mark svg { color: var(--ink) }
.account { flex-wrap: nowrap; --gap: 0.25rem }
.account a { text-decoration: none }
.flow > section { border-top: 1px solid var(--border) }
.dead-end { display: grid; gap: 1rem; padding: 4rem 1rem; text-align: center }

/* On a phone, a toast would cover the navigation. */
@media (width < 48rem) { .toasts { --toasts-inset: auto 1rem 4.5rem auto } }

/* Lists and forms */
.list small { white-space: normal }
time { white-space: nowrap }
label [role=combobox] { width: 100% }
[role=option], select { white-space: normal }
td.wrap { min-width: 5rem }
.field { display: grid; gap: 0.375rem }
.big-search { width: 100%; min-height: 3rem; font-size: 1.1rem }
.short { max-width: 30rem }
.form-dialog { width: 30rem }

/* Signing in */
.doorstep { display: grid; grid-template-columns: 1fr 1fr; min-height: 100dvh }
.doorstep > .stack { place-self: center; width: min(24rem, 100% - 2rem); padding-block: 2rem }
.pitch { display: grid; align-content: center; gap: 1rem; padding: clamp(1.5rem, 6vw, 5rem); background: var(--ink); color: #d5deec; font-size: 1.1rem }
.pitch .brand { display: flex; align-items: center; gap: 0.6rem; color: white; font-weight: 600; text-decoration: none }
.pitch p { margin: 0 }
.slogan { color: white; font-size: clamp(1.9rem, 5vw, 3.75rem); font-weight: 750; line-height: 1.05; letter-spacing: -0.02em }
.slogan em { color: var(--signal); font-style: normal }
@media (width < 48rem) { .doorstep { grid-template: auto 1fr / 1fr } }

.sign-in { width: 100%; max-width: 24rem; margin-inline: auto }
.signed-out { visibility: hidden }
.sign-in-again { width: 26rem; border: 0; background: none; box-shadow: none }
.sign-in-again[open] { display: grid; gap: 1rem }
.sign-in-again > .row { order: -1 }
.sign-in-again::backdrop { background: var(--background) }
