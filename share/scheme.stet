// A course's grading scheme: its kinds of work, and the bundle that each letter grade takes.
import unicode
import ./grades { Bundle, Count, KindId, Letter, Need }

pub const max_kinds = 8

pub type Noun = Text
  where not it.is_blank() and it.char_count() <= 40, "Enter a name of up to 40 characters."

// A kind is named as it is in a sentence, as in "1 essay" and "2 essays".
pub data Kind { key id: KindId, singular: Noun, plural: Noun }

pub data Scheme { kinds: List<Kind> = [], bundles: List<Bundle> = [] }

// A new course's scheme is empty until its instructor publishes one.
pub fn Scheme.is_published(self) -> Bool { not @bundles.is_empty() }

pub fn Scheme.kind(self, id: KindId) -> Kind? { @kinds.first_where(kind => kind.id == id) }

pub fn Scheme.bundle(self, letter: Letter) -> Bundle? {
  @bundles.first_where(bundle => bundle.letter == letter)
}

// Gives "4 labs, 2 essays and 1 talk", leaving out each kind that isn't needed.
pub fn Scheme.describe(self, needs: [Need]) -> Text {
  var parts = needs.filter(need => need.count > 0).map(need => {
    kind = @kind(need.kind) else panic("a published scheme names every need")
    need.count.with_noun(kind.singular, kind.plural)
  })

  last = parts.pop() else return "nothing"
  if parts.is_empty() { last } else { "{parts.join(", ")} and {last}" }
}

// The form that's saved has its highest grade first, and one need for each kind in every bundle.
pub fn Scheme.tidied(self) -> Scheme {
  claim result.names_every_need()

  // It has the same grades, and each takes just as many of each kind.
  claim result.kinds == @kinds and result.bundles.size == @bundles.size
  claim every entered in @bundles {
    any bundle in result.bundles {
      bundle.letter == entered.letter
        and every kind in @kinds { count_of(bundle, kind.id) == count_of(entered, kind.id) }
    }
  }

  bundles = @bundles.sorted_by(bundle => Int(bundle.letter)).map(bundle => Bundle {
    letter: bundle.letter,
    needs: @kinds.map(kind => Need { kind: kind.id, count: count_of(bundle, kind.id) }),
  })

  Scheme { kinds: @kinds, bundles }
}

pub fn count_of(bundle: Bundle, kind: KindId) -> Count {
  bundle.needs.first_where(need => need.kind == kind)?.count else 0
}

// Says why this can't be published in place of `earlier`, or returns none if it can.
pub fn Scheme.problem(self, earlier: Scheme = Scheme {}) -> Text? {
  if not 1 <= @kinds.size <= max_kinds { return "Have from 1 to {max_kinds} kinds of work." }
  if has_repeats(@kinds.map(kind => kind.id)) or @repeats_a_name(earlier) {
    return "Each kind of work can only be listed once."
  }

  if @bundles.is_empty() { return "Add at least one grade." }
  if has_repeats(@bundles.map(bundle => bundle.letter)) {
    return "Each grade can only be listed once."
  }

  problem_with_counts(@tidied().bundles)
}

fn has_repeats<T: Key + Copy + Owned>(items: [T]) -> Bool { Set.of(items).size < items.size }

// Two kinds that already share a name are let off. Once there's work they can't be renamed, so
// refusing them would stop the grades from ever being eased.
fn Scheme.repeats_a_name(self, earlier: Scheme) -> Bool {
  @kinds.any(
    kind => not earlier.kinds.has(kind)
      and @kinds.any(other => other.id != kind.id and kind.shares_a_name_with(other))
  )
}

fn Kind.shares_a_name_with(self, other: Kind) -> Bool {
  names = [unicode.name_key(@singular), unicode.name_key(@plural)]
  names.has(unicode.name_key(other.singular)) or names.has(unicode.name_key(other.plural))
}

fn problem_with_counts(bundles: [Bundle]) -> Text? {
  for bundle in bundles {
    label = bundle.letter.label
    if bundle.is_complete([]) {
      return "Grade {label} has to take at least one piece of work."
    }

    for lower in bundles {
      if bundle.letter.is_above(lower.letter) and asks_no_more(bundle, lower) {
        return "Grade {label} has to take more of something than grade {lower.letter.label} does."
      }
    }
  }

  none
}

fn asks_no_more(bundle: Bundle, other: Bundle) -> Bool {
  bundle.needs.all(need => need.count <= count_of(other, need.kind))
}

// Students know a kind by its name and not by its id, so renaming one changes what a grade takes.
pub fn Scheme.keeps_names_of(self, earlier: Scheme) -> Bool {
  @kinds.all(kind => earlier.kinds.all(was => was.id != kind.id or was == kind))
}

// Whether every grade in `earlier` is still offered, for no more of any kind of work.
pub fn Scheme.honors(self, earlier: Scheme) -> Bool {
  @keeps_names_of(earlier)
    and earlier.bundles.all(
      promised => @bundles.any(
        bundle => bundle.letter == promised.letter and asks_no_more(bundle, promised)
      )
    )
}

// A change that honors the earlier scheme lowers nobody's grade, whatever work they've done.
pub proof fn honoring_lowers_no_grade(earlier: Scheme, later: Scheme, accepted: [KindId]) {
  require later.honors(earlier)
  claim if grades.earned(earlier.bundles, accepted) is some(had) {
    grades.earned(later.bundles, accepted) is some(has) and not had.is_above(has)
  }
}

// The same, as a student reads the grades. If one now takes 4 "essays", then it took at least 4 of
// something that was called "essays" before.
pub proof fn honoring_asks_no_more_by_name(earlier: Scheme, later: Scheme) {
  require later.honors(earlier) and earlier.names_every_need()
  claim every promised in earlier.bundles {
    any bundle in later.bundles {
      bundle.letter == promised.letter and every need in bundle.needs {
        every kind in later.kinds {
          if kind.id == need.kind and need.count > 0 {
            earlier.kinds.has(kind)
              and any was in promised.needs { was.kind == kind.id and was.count >= need.count }
          }
        }
      }
    }
  }
}

pub spec fn Scheme.names_every_need(self) -> Bool {
  every bundle in @bundles {
    every need in bundle.needs {
      any kind in @kinds { kind.id == need.kind }
    }
  }
}

pub spec fn Scheme.has_clear_names(self) -> Bool {
  every one in @kinds {
    every other in @kinds {
      every name: Text {
        if one.is_called(name) and other.is_called(name) { one.id == other.id }
      }
    }
  }
}

spec fn Kind.is_called(self, name: Text) -> Bool {
  unicode.name_key(@singular) == name or unicode.name_key(@plural) == name
}
