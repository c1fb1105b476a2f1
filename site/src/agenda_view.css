.turns { display: grid; gap: 0.4rem; padding: 0; list-style: none; background: linear-gradient(var(--border), var(--border)) center / 2px 100% no-repeat }
.turn { display: grid; grid-template: "yours at theirs" / minmax(0, 1fr) 5rem minmax(0, 1fr); gap: 0.5rem; align-items: center; margin: 0 }
.at { grid-area: at; padding-block: 0.15rem; border: 1px solid var(--border); border-radius: 1rem; background: var(--card); color: var(--muted-foreground); font-size: 0.8rem; text-align: center }

.lesson { grid-area: theirs; display: grid; gap: 0.1rem; padding: 0.6rem 0.9rem; border-radius: var(--radius); background: var(--get-fill); color: var(--get-text) }
.yours .lesson { grid-area: yours; background: var(--give-fill); color: var(--give-text) }
.lesson strong { font-size: 1.05rem; line-height: 1.25 }
.who { font-size: 0.8rem }
.outcome { display: flex; gap: 0.3rem; align-items: center; margin-top: 0.2rem; font-size: 0.85rem; font-variant-numeric: tabular-nums }
.ended { font-size: 0.85rem }
.over .lesson { background: var(--muted); color: var(--muted-foreground) }

[aria-current] .at { border-color: var(--primary); background: var(--primary); color: var(--primary-foreground) }
[aria-current] .lesson { box-shadow: 0 0 0 2px var(--card), 0 0 0 4px var(--primary) }
[aria-current] .outcome { font-size: 1.25rem; font-weight: 600 }

.notice { padding: 0.6rem 0.9rem; border: 1px dashed var(--muted-foreground); border-radius: var(--radius) }

@media (max-width: 40rem) {
  .turns { background-position: 2.25rem }
  .turn { grid-template: "at theirs" / 4.5rem minmax(0, 1fr) }
  .yours .lesson { grid-area: theirs }
}
