// The order of the marking list.
import ../share/grades { Bundle, KindId, Letter, meets_every_count, would_complete }
import ../share/standing { Standing }

// What accepting a piece would do for its student. With `:helps_complete`, some of their other
// waiting pieces would have to be accepted too.
pub type Effect = completes(Letter) | helps_complete(Letter) | completes_nothing

pub data WaitingPiece {
  student_id: Text,
  student: Text,
  email: Text,
  assignment_id: Text,
  title: Text,
  kind: Text,
  number: Int,
  handed_in_at: Moment,
  is_late: Bool,
  effect: Effect,
}

// Whether the bundle is short now, and wouldn't be with one more piece of this kind.
spec fn completes_alone(standing: Standing, bundle: Bundle, kind: KindId) -> Bool {
  not meets_every_count(bundle, standing.kinds(:accepted))
    and meets_every_count(bundle, standing.kinds(:accepted) + [kind])
}

// Whether the bundle is short of this kind, and would be complete with all that's waiting.
spec fn completes_with_others(standing: Standing, bundle: Bundle, kind: KindId) -> Bool {
  accepted = standing.kinds(:accepted)
  meets_every_count(bundle, accepted + standing.kinds(:waiting)) and any need in bundle.needs {
    need.kind == kind and accepted.count(it => it == need.kind) < need.count
  }
}

// A piece goes in the first group that fits it, and shows the highest letter that puts it there.
pub spec fn Effect.is_right_for(self, standing: Standing, kind: KindId) -> Bool {
  bundles = standing.scheme.bundles
  none_alone = not bundles.any(it => completes_alone(standing, it, kind))
  match self {
    :completes(letter) => is_highest(letter, bundles, it => completes_alone(standing, it, kind))
    :helps_complete(letter) =>
      none_alone and is_highest(letter, bundles, it => completes_with_others(standing, it, kind))
    :completes_nothing =>
      none_alone and not bundles.any(it => completes_with_others(standing, it, kind))
  }
}

spec fn is_highest(letter: Letter, bundles: [Bundle], fits: fn(Bundle) -> Bool) -> Bool {
  (any bundle in bundles { fits(bundle) and bundle.letter == letter }) and every bundle in bundles {
    if fits(bundle) { not bundle.letter.is_above(letter) }
  }
}

pub fn effect_of_accepting(standing: Standing, kind: KindId) -> Effect {
  claim result.is_right_for(standing, kind)

  (bundles, accepted) = (standing.scheme.bundles, standing.kinds(:accepted))
  if would_complete(bundles, accepted, [kind]) is some(letter) { return :completes(letter) }

  short_of_this = bundles.filter(bundle => bundle.missing(accepted).any(gap => gap.kind == kind))
  letter =
    would_complete(short_of_this, accepted, standing.kinds(:waiting)) else return :completes_nothing
  :helps_complete(letter)
}

table priority(effect: Effect) -> Int {
  :completes(_)      => 0
  :helps_complete(_) => 1
  :completes_nothing => 2
}

// The letter makes no difference, since a D matters as much to one student as an A does to another.
pub spec fn is_in_marking_order(pieces: [WaitingPiece]) -> Bool {
  every later in 0..pieces.size {
    every earlier in 0..later {
      match (pieces[earlier].effect, pieces[later].effect) {
        (:completes(_), :completes(_))
          | (:helps_complete(_), :helps_complete(_))
          | (:completes_nothing, :completes_nothing) =>
            pieces[earlier].handed_in_at <= pieces[later].handed_in_at
        (:completes(_), _) | (_, :completes_nothing) => true
        else => false
      }
    }
  }
}

pub fn in_marking_order(pieces: [WaitingPiece]) -> List<WaitingPiece> {
  claim is_permutation(result, pieces)
  claim is_in_marking_order(result)

  pieces.sorted_by(piece => (priority(piece.effect), piece.handed_in_at))
}
