main { display: grid; gap: 2rem 4rem; align-content: center; align-items: center; max-width: 68rem; min-height: 100dvh; margin-inline: auto; padding: 1.5rem }
@media (min-width: 62rem) { main { grid-template-columns: 1fr 24rem } }

h1 { font-size: clamp(2.25rem, 6vw, 3.5rem) }
p { font-size: 1.15rem; line-height: 1.5 }
.examples { display: none; grid-template-columns: repeat(3, 1fr); gap: 1rem }
@media (min-width: 48rem) { .examples { display: grid } }
