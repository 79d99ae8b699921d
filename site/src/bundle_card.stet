// How a grade and its bundle are drawn.
import ../../share/grades { Bundle, KindId, Letter }
import ../../share/scheme { Kind, Scheme }

// Picks one of the colors that style.css has as kind-0, kind-1 and so on.
pub fn color_of(scheme: Scheme, id: KindId) -> Int {
  scheme.kinds.find_where(kind => kind.id == id) else 0
}

pub view KindHeading(scheme: Scheme, kind: Kind) {
  <h2 class="kind-heading kind-{color_of(scheme, kind.id)}">{kind.plural}</h2>
}

pub view Seal(letter: Letter?, ...span) {<span class="seal" ...>{letter?.label else "–"}</span>}

pub view BundleCard(scheme: Scheme, bundle: Bundle) {
  <article class="card bundle" aria-label="Grade {bundle.letter.label}">
    <header><Seal letter={bundle.letter}/></header>
    <ul>
      for need in bundle.needs if need.count > 0 key need.kind {
        <li class="kind-{color_of(scheme, need.kind)}">
          {scheme.describe([need])}
          <span class="pips" aria-hidden="true">
            for _ in 0..need.count { <span class="pip"></span> }
          </span>
        </li>
      }
    </ul>
  </article>
}
