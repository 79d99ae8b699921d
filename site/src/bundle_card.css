.seal {
  display: inline-grid; place-items: center; flex: none;
  width: 2em; height: 2em; border: 2px solid; border-radius: 50%;
  color: var(--primary-text); font: 700 var(--seal-size, 1.5rem) / 1 var(--font-heading);
}

.seal.earned { border-color: var(--primary); background: var(--primary); color: var(--primary-foreground) }
.seal.blank { border-style: dashed; color: var(--input) }

.bundle.target { outline: 2px solid var(--ring); outline-offset: -1px }
.bundle { display: flex; flex-direction: column; gap: 1rem }
.bundle :global(button) { width: 100%; margin: 0 }
.bundle header { display: flex; flex-wrap: wrap; align-items: center; gap: .5rem; margin: 0 }
.bundle ul { display: grid; flex: 1; align-content: start; gap: .75rem; margin: 0; padding: 0; list-style: none }
.pips { display: flex; flex-wrap: wrap; gap: .25rem; margin-top: .3rem }
.pip { width: 1.5rem; height: .65rem; border: 1.5px solid var(--kind); border-radius: 1rem }
.pip.filled { background: var(--kind) }

.kind-heading { padding-inline-start: .6rem; border-inline-start: 4px solid var(--kind); font-size: 1.2rem }
.kind-heading::first-letter { text-transform: uppercase }
