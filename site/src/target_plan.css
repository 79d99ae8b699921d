h3 { margin-block: .5rem; color: var(--kind); font: 600 1rem var(--font-sans) }
ul { display: grid; gap: .6rem; grid-template-columns: repeat(auto-fill, minmax(min(11rem, 45%), 1fr)); margin: 0; padding: 0; list-style: none }
li { margin: 0 }

.slot {
  display: flex; flex-direction: column; justify-content: space-between; gap: .5rem;
  height: 100%; min-height: 4.75rem; padding: .7rem .8rem;
  border: 1.5px solid var(--kind); border-radius: var(--radius);
  color: inherit; text-decoration: none; line-height: 1.3; overflow-wrap: anywhere;
}

a.slot:hover strong { text-decoration: underline }
.slot small { display: flex; align-items: center; gap: .35rem; color: inherit }
.accepted { background: var(--kind); color: var(--background) }
.waiting { background: color-mix(in srgb, var(--kind) 14%, transparent) }
.returned { border-color: var(--warning-mark); background: var(--warning-soft) }
.not_started { border-style: dashed }
.unposted { justify-content: center; align-items: center; border: 1.5px dashed var(--input); color: var(--muted-foreground) }
