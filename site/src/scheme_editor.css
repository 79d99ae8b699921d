.scheme-editor { max-width: none }
h2:not(:first-child) { margin-top: 1rem }
.kind-row { display: grid; grid-template-columns: auto minmax(0, 1fr) auto minmax(0, 1fr) auto; gap: .6rem; align-items: center; max-width: 34rem }
.kind-row input { width: 100% }
.count { display: flex; flex-wrap: wrap; gap: .6rem; align-items: center; overflow-wrap: anywhere }
.count input { flex: none; width: 4rem; margin: 0 }
