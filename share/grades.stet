// The arithmetic of grades, which the server and the page both use. A student's work is given as
// `accepted`, which has the kind of each accepted piece.

// From the highest to the lowest.
pub table Letter | label: Str {
  a_plus         | "A+"
  a              | "A"
  a_minus        | "A−"
  b_plus         | "B+"
  b              | "B"
  b_minus        | "B−"
  c_plus         | "C+"
  c              | "C"
  c_minus        | "C−"
  d_plus         | "D+"
  d              | "D"
}

pub fn Letter.is_above(self, other: Letter) -> Bool { Int(self) < Int(other) }

// Stands for a kind of work, such as labs, within one course.
pub type KindId = Int

pub type Count = Int where 0 <= it <= 99, "Enter 0 to 99."

pub data Need { kind: KindId, count: Count }

pub data Bundle { key letter: Letter, needs: List<Need> }

// The brief's rule, which the claims below are stated by.
pub spec fn meets_every_count(bundle: Bundle, accepted: [KindId]) -> Bool {
  every need in bundle.needs { accepted.count(kind => kind == need.kind) >= need.count }
}

// How many more pieces have to be accepted.
pub fn Need.shortfall(self, accepted: [KindId]) -> Count {
  spec have = accepted.count(kind => kind == @kind)
  claim if have >= @count { result == 0 } else { have + result == @count }

  max(0, @count - accepted.count(kind => kind == @kind))
}

pub fn Bundle.is_complete(self, accepted: [KindId]) -> Bool {
  claim result == meets_every_count(self, accepted)

  @needs.all(need => need.shortfall(accepted) == 0)
}

// What's still to be accepted, for each kind that's short.
pub fn Bundle.missing(self, accepted: [KindId]) -> List<Need> {
  claim result.is_empty() == meets_every_count(self, accepted)
  claim result.size == @needs.count(need => need.shortfall(accepted) > 0)
  claim every need in @needs {
    if need.shortfall(accepted) > 0 {
      any gap in result {
        gap.kind == need.kind and gap.count == need.shortfall(accepted)
      }
    }
  }

  claim every gap in result {
    gap.count > 0 and any need in @needs {
      gap.kind == need.kind and gap.count == need.shortfall(accepted)
    }
  }

  @needs
    .map(need => Need { kind: need.kind, count: need.shortfall(accepted) })
    .filter(gap => gap.count > 0)
}

// The highest bundle that's complete.
pub fn earned(bundles: [Bundle], accepted: [KindId]) -> Letter? {
  claim if result is some(letter) {
    any bundle in bundles {
      bundle.letter == letter and meets_every_count(bundle, accepted)
    }
  }

  claim every bundle in bundles {
    if meets_every_count(bundle, accepted) {
      result is some(letter) and not bundle.letter.is_above(letter)
    }
  }

  highest(bundles.filter(bundle => bundle.is_complete(accepted)))
}

// The highest bundle that isn't complete now, and would be if `more` were accepted too.
pub fn would_complete(bundles: [Bundle], accepted: [KindId], more: [KindId]) -> Letter? {
  claim if result is some(letter) {
    any bundle in bundles {
      bundle.letter == letter
        and not meets_every_count(bundle, accepted)
        and meets_every_count(bundle, accepted + more)
    }
  }

  claim every bundle in bundles {
    if not meets_every_count(bundle, accepted) and meets_every_count(bundle, accepted + more) {
      result is some(letter) and not bundle.letter.is_above(letter)
    }
  }

  afterward = accepted + more
  highest(
    bundles.filter(bundle => not bundle.is_complete(accepted) and bundle.is_complete(afterward))
  )
}

pub fn highest(bundles: [Bundle]) -> Letter? {
  bundles.min_by(bundle => Int(bundle.letter))?.letter
}

// A student who is short of one kind stays just as short, however much else is accepted.
pub proof fn other_work_never_makes_up(
  bundle: Bundle,
  need: Need,
  accepted: [KindId],
  extra: [KindId],
) {
  require bundle.needs.has(need) and need.shortfall(accepted) > 0
  require every kind in extra { kind != need.kind }
  claim not meets_every_count(bundle, accepted + extra)
}

// Doing more work never costs a student a bundle.
pub proof fn more_work_never_hurts(bundle: Bundle, accepted: [KindId], extra: [KindId]) {
  claim if meets_every_count(bundle, accepted) { meets_every_count(bundle, accepted + extra) }
}
