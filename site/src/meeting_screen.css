.alert { max-width: none }
.plan ul { display: grid; gap: 0.5rem; padding: 0; list-style: none }
.plan li { display: flex; gap: 0.6rem; margin: 0 }
.plan li :global(svg) { flex: none; margin-top: 0.15rem; color: var(--muted-foreground) }
@media (max-width: 59.99rem) {
  .plan { order: -1 }
}
