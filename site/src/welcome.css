.welcome { display: grid; gap: 2rem 4rem; align-items: center; max-width: 68rem; margin-inline: auto; padding: 2rem 1.25rem }
.pitch { gap: 1.4rem }
.name { color: var(--primary-text); font-size: 1.15rem; font-weight: 700 }
h1 { font-size: clamp(1.9rem, 4.5vw, 3rem); line-height: 1.12 }
.lead { font-size: 1.1rem }

@media (min-width: 56rem) {
  .welcome { grid-template-columns: minmax(0, 1fr) 23rem; min-height: 100dvh }
}
