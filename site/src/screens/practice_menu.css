.practice-menu { display: grid; gap: 1rem; justify-self: center; width: min(100%, 38rem); padding-block: 0.5rem 2rem }
.top { display: flex; align-items: center; justify-content: space-between; gap: 1rem; outline: none }
h1 { font-size: clamp(1.8rem, 6vw, 2.6rem) }
p { color: var(--faint) }
