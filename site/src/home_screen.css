.exams { display: grid; grid-template-columns: repeat(auto-fill, minmax(min(100%, 20rem), 1fr)); gap: 1rem; padding: 0; list-style: none }
.exam { position: relative; display: flex; flex-direction: column; gap: 0.4rem; margin: 0 }
.exam:hover { border-color: var(--primary) }
.exam > :global(p), .exam h2 { margin: 0 }
.exam h2 { font: 700 1.7rem var(--font-heading) }
.exam h2 a { color: inherit; text-decoration: none }
.exam h2 a::after { content: ""; position: absolute; inset: 0 }
.join { margin: 0; border-style: dashed; background: none; box-shadow: none }
section { border: 0 }
