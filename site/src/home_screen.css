.course-cards { display: grid; gap: 1rem; grid-template-columns: repeat(auto-fill, minmax(min(19rem, 100%), 1fr)) }
.course-card { position: relative; display: flex; flex-direction: column; gap: .35rem; border-top: 4px solid var(--primary) }
.course-card h2 { font-size: 1.3rem }
.course-card a { color: inherit; text-decoration: none }
.course-card a::after { content: ""; position: absolute; inset: 0 }
.course-card:hover a { color: var(--primary-text) }
.course-card > * { margin: 0 }
.course-card .row { min-height: 2rem; margin-top: auto; padding-top: .5rem }
