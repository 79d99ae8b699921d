.course-name { color: var(--muted-foreground); margin-bottom: -1rem }
.course-name a { color: inherit }
