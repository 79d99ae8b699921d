// Where one student stands in a course. It's worked out from their pieces each time, and no grade
// is ever saved, so a grade can't disagree with the work.
import ./grades { Bundle, KindId, Letter }
import ./pieces { Status }
import ./scheme { Scheme }

// `due` is the student's own due date, with any extension.
pub data Piece {
  key assignment_id: Text,
  title: Text,
  kind: KindId,
  due: Moment? = none,
  extension: Moment? = none,
  status: Status,
  newest_number: Int,
}

// There's one piece for each assignment, whether or not the student has started it.
pub data Standing {
  student: Text,
  email: Text,
  scheme: Scheme,
  target: Letter?,
  pieces: List<Piece>,
}

// The kind of each piece that has this status.
pub fn Standing.kinds(self, status: Status) -> List<KindId> {
  claim every wanted: KindId {
    result.count(kind => kind == wanted)
      == @pieces.count(piece => piece.status == status and piece.kind == wanted)
  }

  @pieces.filter(piece => piece.status == status).map(piece => piece.kind)
}

pub fn Standing.earned(self) -> Letter? {
  // Work that's waiting or has been returned never counts toward a grade.
  claim if result is some(letter) {
    any bundle in @scheme.bundles {
      bundle.letter == letter and every need in bundle.needs {
        @pieces.count(piece => piece.status == :accepted and piece.kind == need.kind) >= need.count
      }
    }
  }

  // Nobody is given less than a bundle that they've completed.
  claim every bundle in @scheme.bundles {
    if grades.meets_every_count(bundle, @kinds(:accepted)) {
      result is some(letter) and not bundle.letter.is_above(letter)
    }
  }

  grades.earned(@scheme.bundles, @kinds(:accepted))
}

// This is none if they haven't chosen a target, or chose one that's no longer offered.
pub fn Standing.target_bundle(self) -> Bundle? {
  claim match result {
    some(bundle) => @target == bundle.letter and @scheme.bundles.has(bundle)
    none => every bundle in @scheme.bundles { @target != bundle.letter }
  }

  @scheme.bundle(try @target)
}
