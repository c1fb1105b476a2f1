.is-needed { --tone: var(--get); --tone-fill: var(--get-fill); --tone-text: var(--get-text) }
.is-can_explain { --tone: var(--give); --tone-fill: var(--give-fill); --tone-text: var(--give-text) }
.is-understood { --tone: #8f8ae0; --tone-fill: light-dark(#dfddfb, #35316b); --tone-text: light-dark(#2f2990, #dcdafc) }

.picker { flex: none; max-width: 100% }
.picker button[aria-pressed=true] { background: var(--tone-fill); color: var(--tone-text); box-shadow: inset 0 0 0 1px var(--tone) }
@media (max-width: 40rem) {
  .picker { width: 100% }
  .picker button { flex: 1; min-height: 2.25rem; padding-inline: 0.25rem; font-size: 0.82rem }
}

.bar { display: flex; min-width: 6rem; height: 0.6rem; overflow: hidden; border-radius: 1rem; background: var(--border) }
.bar span { background: var(--tone); transition: width 0.25s }

.progress { display: grid; gap: 0.5rem; margin-top: auto; padding-top: 0.5rem }
.legend { display: flex; flex-wrap: wrap; gap: 0.1rem 0.9rem; padding: 0; list-style: none; color: var(--muted-foreground); font-size: 0.85rem }
.legend li { margin: 0 }
.legend li::before { content: ""; display: inline-block; width: 0.55rem; height: 0.55rem; margin-inline-end: 0.35rem; border-radius: 50%; background: var(--tone, var(--border)) }
