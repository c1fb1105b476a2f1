.card { padding-block: 0.75rem }
.code { color: var(--primary-text); font: 700 1.5rem ui-monospace, monospace; letter-spacing: 0.08em }
