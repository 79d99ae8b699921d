.course-name { color: var(--muted-foreground); max-width: none; margin-bottom: .35rem }
.course-name a { color: inherit }
