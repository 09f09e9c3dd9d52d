.line { display: flex; flex-wrap: wrap; align-items: center; gap: 0.5rem 1rem; padding: 0.6rem 1.25rem; border: 1px dashed var(--input); border-radius: 1rem }
p, ol { margin: 0 }
ol { display: flex; flex-wrap: wrap; gap: 0.25rem 1rem; padding: 0; list-style-position: inside }
li { margin: 0 }
.me { font-weight: 600 }
.line button { margin-inline-start: auto }
