article, form, .alert { max-width: 48rem }
.byline { display: flex; align-items: start; justify-content: space-between; gap: 1rem }
.byline > div { display: grid; gap: .15rem; min-width: 0; overflow-wrap: anywhere }
.byline > a { flex: none }
.writing { margin: 0; white-space: pre-wrap; overflow-wrap: anywhere; font: 1.1rem / 1.65 var(--font-heading) }
