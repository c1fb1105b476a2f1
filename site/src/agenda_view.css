.turns { display: grid; gap: 0.4rem; padding: 0; list-style: none; background: linear-gradient(var(--border), var(--border)) center / 2px 100% no-repeat }
.turn { display: grid; grid-template: "yours at theirs" / minmax(0, 1fr) 5rem minmax(0, 1fr); gap: 0.5rem; align-items: center; margin: 0 }
.at { grid-area: at; padding-block: 0.15rem; border: 1px solid var(--border); border-radius: 1rem; background: var(--card); color: var(--muted-foreground); font-size: 0.8rem; text-align: center }

.lesson { grid-area: theirs; display: grid; gap: 0.1rem; padding: 0.6rem 0.9rem; border-radius: var(--radius); background: var(--get-fill); color: var(--get-text) }
.yours .lesson { grid-area: yours; background: var(--give-fill); color: var(--give-text) }
.lesson strong { font-size: 1.05rem; line-height: 1.25 }
.who { font-size: 0.8rem }

@media (max-width: 40rem) {
  .turns { background-position: 2.25rem }
  .turn { grid-template: "at theirs" / 4.5rem minmax(0, 1fr) }
  .yours .lesson { grid-area: theirs }
}
