// How a grade and its bundle are drawn.
import ../../share/grades { Bundle, KindId, Letter, Need }
import ../../share/scheme { Kind, Scheme }
import ../../share/standing { Standing }

// Picks one of the colors that style.css has as kind-0, kind-1 and so on.
pub fn color_of(scheme: Scheme, id: KindId) -> Int {
  scheme.kinds.find_where(kind => kind.id == id) else 0
}

pub view KindHeading(scheme: Scheme, kind: Kind) {
  <h2 class="kind-heading kind-{color_of(scheme, kind.id)}">{kind.plural}</h2>
}

pub view Seal(letter: Letter?, is_earned: Bool = false) {
  <span class="seal" class.earned={is_earned} class.blank={letter is none}>
    {letter?.label else "–"}
  </span>
}

// A bundle as it's published.
pub view BundleCard(scheme: Scheme, bundle: Bundle) {
  <article class="card bundle" aria-label="Grade {bundle.letter.label}">
    <header><Seal letter={bundle.letter}/></header>
    <ul>
      for need in bundle.needs if need.count > 0 key need.kind {
        <li>{scheme.describe([need])}<Pips scheme={scheme} need={need} filled={need.count}/></li>
      }
    </ul>
  </article>
}

// A bundle, with how much of it one student has had accepted.
pub view BundleProgress(standing: Standing, bundle: Bundle, children: view()) {
  live accepted = standing.kinds(:accepted)
  live is_complete = bundle.is_complete(@accepted)
  live is_target = standing.target == bundle.letter

  <article class="card bundle" class.target={@is_target} aria-label="Grade {bundle.letter.label}">
    <header>
      <Seal letter={bundle.letter} is_earned={@is_complete}/>
      if @is_target { <span class="badge primary">"Target"</span> }
      if @is_complete { <span class="badge success">"Complete"</span> }
    </header>
    <ul>
      for need in bundle.needs if need.count > 0 key need.kind {
        done = need.count - need.shortfall(@accepted)
        <li>
          "{done} of {standing.scheme.describe([need])}"
          <Pips scheme={standing.scheme} need={need} filled={done}/>
        </li>
      }
    </ul>
    children()
  </article>
}

view Pips(scheme: Scheme, need: Need, filled: Int) {
  <span class="pips kind-{color_of(scheme, need.kind)}" aria-hidden="true">
    for i in 0..need.count { <span class="pip" class.filled={i < filled}></span> }
  </span>
}
