.scheme-editor { max-width: none }
h2:not(:first-child) { margin-top: 1rem }
.kind-row { display: grid; grid-template-columns: auto 1fr auto 1fr auto; gap: .6rem; align-items: center; max-width: 34rem }
.count { display: grid; grid-template-columns: 4.25rem 1fr; gap: .6rem; align-items: center; overflow-wrap: anywhere }
