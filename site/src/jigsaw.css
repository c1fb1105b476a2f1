.jigsaw, ul { display: grid; gap: 0.35rem }
ul { margin: 0; padding: 0; list-style: none }
.sides, li { display: grid; grid-template-columns: 1fr 1fr; gap: 3px; margin: 0 }
.sides { max-width: none; color: var(--muted-foreground); font-size: 0.8rem; font-weight: 500 }
.sides :first-child { padding-inline-start: 0.8rem }
.sides :last-child { padding-inline-start: 1.5rem }
.spare { margin: 0.25rem 0 0; color: var(--muted-foreground); font-size: 0.85rem }

.give, .get { display: flex; align-items: center; min-height: 2.5rem; padding: 0.35rem 0.8rem; font-weight: 500; line-height: 1.25 }
.give { position: relative; border-radius: 0.6rem 3px 3px 0.6rem; background: var(--give-fill); color: var(--give-text) }
.get { padding-inline-start: 1.5rem; border-radius: 3px 0.6rem 0.6rem 3px; background: var(--get-fill); color: var(--get-text) }

/* The knob is a circle with a ring of the card's color, and a neck that joins it to its piece. */
.give::before, .give::after { content: ""; position: absolute; top: 50%; translate: 0 -50%; background: inherit }
.give::before { right: -16px; width: 15px; height: 15px; border-radius: 50%; box-shadow: 0 0 0 3px var(--card) }
.give::after { right: -5px; width: 10px; height: 8px }
