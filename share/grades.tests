pub const lab = 1
pub const essay = 2

pub fn bundle_of(letter: Letter, labs: Count, essays: Count) -> Bundle {
  Bundle { letter, needs: [Need { kind: lab, count: labs }, Need { kind: essay, count: essays }] }
}

fn work(labs: Size, essays: Size) -> List<KindId> {
  List.filled(labs, lab) + List.filled(essays, essay)
}

// These are out of order on purpose.
const ladder: List<Bundle> = [bundle_of(:c, 2, 0), bundle_of(:a, 4, 2), bundle_of(:b, 3, 1)]

test "a grade takes every count in its bundle" {
  expect earned(ladder, []) is none
  expect earned(ladder, work(1, 9)) is none
  expect earned(ladder, work(9, 0)) == Letter.c
  expect earned(ladder, work(4, 1)) == Letter.b
  expect earned(ladder, work(3, 2)) == Letter.b
  expect earned(ladder, work(4, 2)) == Letter.a
  expect earned([], work(4, 2)) is none
}

test "a higher bundle counts even if a lower one is incomplete" {
  expect earned([bundle_of(:a, 1, 3), bundle_of(:b, 3, 1)], work(1, 3)) == Letter.a
}

test "the letters go down from A+ to D" {
  expect Letter.all.map(letter => Text(letter.label)).join(" ") == "A+ A A− B+ B B− C+ C C− D+ D"
  expect Letter.a_minus.is_above(:b_plus) and not Letter.b.is_above(:b)
}

test "spare labs don't shorten the list of missing essays" {
  expect bundle_of(:a, 4, 2).missing(work(7, 0)) == [Need { kind: essay, count: 2 }]
}

test "a piece completes a bundle only if it's the last that's missing" {
  expect would_complete(ladder, work(3, 0), [essay]) == Letter.b
  expect would_complete(ladder, work(3, 0), [lab]) is none
  expect would_complete(ladder, work(4, 2), [lab]) is none
  expect would_complete(ladder, work(3, 1), [lab, essay]) == Letter.a
}
