import ./grades { bundle_of, essay, lab }

pub fn scheme_of(bundles: List<Bundle>) -> Scheme {
  kinds: List<Kind> = [
    Kind { id: lab, singular: "lab", plural: "labs" },
    Kind { id: essay, singular: "essay", plural: "essays" },
  ]

  Scheme { kinds, bundles }
}

// Most tests use this. An A is 3 labs and 2 essays, a B is 2 labs and 1 essay, and a C is 2 labs.
pub fn usual_scheme() -> Scheme {
  scheme_of([bundle_of(:a, 3, 2), bundle_of(:b, 2, 1), bundle_of(:c, 2, 0)])
}

pub fn renamed(scheme: Scheme, id: KindId, singular: Str) -> Scheme {
  kinds = scheme.kinds.map(kind => if kind.id == id {
    Kind { id, singular, plural: "{singular}s" }
  } else {
    kind
  })

  Scheme { kinds, bundles: scheme.bundles }
}

test "a bundle is described in words" {
  var scheme = usual_scheme()
  scheme.kinds.push(Kind { id: 3, singular: "quiz", plural: "quizzes" })
  expect scheme.describe([]) == "nothing"
  expect scheme.describe(bundle_of(:c, 2, 0).needs) == "2 labs"
  expect scheme.describe(bundle_of(:a, 4, 1).needs + [Need { kind: 3, count: 2 }])
    == "4 labs, 1 essay and 2 quizzes"
}

test "a scheme that makes no sense is explained" {
  expect usual_scheme().problem() is none
  expect scheme_of([bundle_of(:a, 1, 3), bundle_of(:b, 3, 1)]).problem() is none
  expect Scheme {}.problem() == "Have from 1 to 8 kinds of work."
  expect scheme_of([]).problem() == "Add at least one grade."
  expect scheme_of([bundle_of(:a, 1, 0), bundle_of(:a, 2, 0)]).problem()
    == "Each grade can only be listed once."
  expect scheme_of([bundle_of(:d, 0, 0)]).problem()
    == "Grade D has to take at least one piece of work."
  expect scheme_of([bundle_of(:b, 3, 1), bundle_of(:a, each(2, 3), 1)]).problem()
    == "Grade A has to take more of something than grade B does."

  var repeated = usual_scheme()
  repeated.kinds[1].plural = "Labs"
  expect repeated.problem() == "Each kind of work can only be listed once."
}

test "one kind's two names may be the same, and a name that was already shared may stay" {
  var earlier = usual_scheme()
  earlier.kinds.push(Kind { id: 3, singular: "series", plural: "series" })
  expect earlier.problem() is none

  earlier.kinds.push(Kind { id: 4, singular: "lab", plural: "lab reports" })
  var later = Scheme { ..earlier, bundles: [bundle_of(:a, 1, 1)] }
  expect later.problem(earlier: earlier) is none
  later.kinds.push(Kind { id: 5, singular: "lab", plural: "lab notes" })
  expect later.problem(earlier: earlier) == "Each kind of work can only be listed once."
}

test "a need for a kind that isn't listed doesn't make a bundle" {
  scheme = scheme_of([Bundle { letter: :a, needs: [Need { kind: 9, count: 4 }] }])
  expect scheme.problem() == "Grade A has to take at least one piece of work."
}

test "tidying sorts the grades, and gives each a count for every kind" {
  essays_only = Bundle { letter: :a, needs: [Need { kind: essay, count: 2 }] }
  expect scheme_of([bundle_of(:c, 1, 0), essays_only]).tidied()
    == scheme_of([bundle_of(:a, 0, 2), bundle_of(:c, 1, 0)])
}

test "easing or adding a grade honors a scheme, and trading one kind for another doesn't" {
  earlier = scheme_of([bundle_of(:a, 4, 2)])
  expect earlier.honors(earlier)
  expect scheme_of([bundle_of(:a, 3, 0), bundle_of(:a_plus, 9, 9)]).honors(earlier)
  expect not scheme_of([bundle_of(:a, 1, 3)]).honors(earlier)
  expect not scheme_of([bundle_of(:b, 4, 2)]).honors(earlier)
}
