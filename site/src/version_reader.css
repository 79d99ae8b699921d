.writing { white-space: pre-wrap; overflow-wrap: anywhere }
.paper { padding: clamp(1rem, 4vw, 2.25rem); font: 1.1rem / 1.65 var(--font-heading) }
.instructions { display: grid; gap: .5rem; padding: 1rem; border-radius: var(--radius); background: var(--muted) }

.verdict {
  display: grid; gap: .35rem; padding: .85rem 1rem;
  border-inline-start: 4px solid var(--edge); border-radius: .25rem;
  background: color-mix(in srgb, var(--edge) 8%, transparent);
}

.accepted { --edge: var(--success) }
.returned { --edge: var(--warning) }
.corrected { --edge: var(--border); color: var(--muted-foreground) }

.attachment { display: flex; align-items: center; gap: .5rem; font: 500 1rem var(--font-sans); overflow-wrap: anywhere }
