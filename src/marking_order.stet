// The order of the marking list.
import ../share/grades { KindId, Letter, meets_every_count, would_complete }
import ../share/standing { Standing }

// What accepting a piece would do for its student. With `:helps_complete`, some of their other
// waiting pieces would have to be accepted too.
pub type Effect = completes(Letter) | helps_complete(Letter) | completes_nothing

pub data WaitingPiece {
  student_id: Text,
  student: Text,
  assignment_id: Text,
  title: Text,
  kind: Text,
  number: Int,
  handed_in_at: Moment,
  effect: Effect,
}

pub fn effect_of_accepting(standing: Standing, kind: KindId) -> Effect {
  claim (result is :completes(_)) == any bundle in standing.scheme.bundles {
    not meets_every_count(bundle, standing.kinds(:accepted))
      and meets_every_count(bundle, standing.kinds(:accepted) + [kind])
  }

  (bundles, accepted) = (standing.scheme.bundles, standing.kinds(:accepted))
  if would_complete(bundles, accepted, [kind]) is some(letter) { return :completes(letter) }

  short_of_this = bundles.filter(bundle => bundle.missing(accepted).any(gap => gap.kind == kind))
  letter =
    would_complete(short_of_this, accepted, standing.kinds(:waiting)) else return :completes_nothing
  :helps_complete(letter)
}

table priority(effect: Effect) -> Int {
  :completes(_)      => 0
  :helps_complete(_) => 1
  :completes_nothing => 2
}

// The letter makes no difference, since a D matters as much to one student as an A does to another.
pub fn in_marking_order(pieces: [WaitingPiece]) -> List<WaitingPiece> {
  claim is_permutation(result, pieces)
  claim every later in 0..result.size {
    every earlier in 0..later {
      if result[later].effect is :completes(_) { result[earlier].effect is :completes(_) }
    }
  }

  pieces.sorted_by(piece => (priority(piece.effect), piece.handed_in_at))
}
