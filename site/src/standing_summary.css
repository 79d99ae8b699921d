.standing {
  --seal-size: 2.25rem;
  display: flex; flex-wrap: wrap; gap: 1.25rem 2.5rem;
  padding: 1.5rem 1.75rem; border-radius: calc(var(--radius) * 2); background: var(--selected);
}

dt { margin-bottom: .5rem; color: var(--muted-foreground); font-weight: 500; text-align: center }
dd { margin: 0 }
.needed { flex: 1 1 16rem }
.needed dt { text-align: start }
.headline { margin-bottom: .35rem; font: 700 1.9rem / 1.2 var(--font-heading) }
