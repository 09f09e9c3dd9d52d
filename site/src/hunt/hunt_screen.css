.heading { display: flex; flex: 1 1 20rem; gap: 1rem; --picture-size: clamp(3rem, 8vw, 4.5rem) }
.heading p { margin: 0.15rem 0 0 }
.hunt { display: grid; gap: 2.5rem; align-items: start; grid-template-columns: minmax(0, 1fr) }
aside { --gap: 0.25rem }
@media (width >= 60rem) { .hunt { grid-template-columns: minmax(0, 1fr) 20rem } }
