.waiting { place-self: center; color: var(--faint) }
