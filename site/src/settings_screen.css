.columns { align-items: start }

.join-code {
  padding: 1.25rem; border-radius: var(--radius); background: var(--muted); color: var(--primary-text);
  font: 700 2rem / 1 ui-monospace, monospace; letter-spacing: .08em; text-align: center; user-select: all;
}
