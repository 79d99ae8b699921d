form { max-width: none }
textarea { min-height: 22rem; max-height: none; padding: 1.25rem; font: 1.1rem / 1.65 var(--font-heading) }
.lost-file, .stopped { overflow-wrap: anywhere }
