.meeting { position: relative }
.meeting a { color: inherit; font-weight: 600; text-decoration: none }
.meeting a::after { content: ""; position: absolute; inset: 0 }
.meeting:hover a { color: var(--primary-text) }
.meeting small { white-space: normal }
.obstacles { display: inline-grid; gap: 0.25rem; justify-items: end }
