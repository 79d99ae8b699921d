import ./grades { bundle_of, lab }

fn budget_with(labs: [(Status, Price?)], left: Int = 2, is_closed: Bool = false) -> Budget {
  prospects = labs.map(((status, next_price)) => Prospect {
    assignment_id: "",
    title: "",
    kind: lab,
    status,
    next_price,
  })

  Budget { allowance: left, extra: 0, left, is_closed, prospects }
}

test "a bundle takes its cheapest pieces, and only those beyond the posted ones are free" {
  budget = budget_with([
    (:not_started, :lateness),
    (:waiting, :lateness),
    (:returned, :later_revision),
    (:returned, :first_revision),
  ])
  expect [1, 2, 3, 4, 5].map(labs => budget.fewest_for(bundle_of(:a, labs, 9))) == [0, 0, 1, 2, 2]
}

test "a returned piece that can take no more versions is out of reach" {
  budget = budget_with([(:returned, none), (:not_started, :lateness)])
  expect [1, 2, 3].map(labs => budget.fewest_for(bundle_of(:a, labs, 0))) == [1, none, none]
}

test "once a course has closed, neither unposted nor returned work is in reach" {
  budget = budget_with([(:accepted, none), (:waiting, none), (:returned, none)], is_closed: true)
  expect budget.highest_in_reach([bundle_of(:c, 2, 0), bundle_of(:a, 3, 0), bundle_of(:b, 1, 1)])
    == Letter.c
  expect budget.highest_in_reach([bundle_of(:a, 3, 0)]) is none
}

test "a higher grade can be in reach when a lower one isn't" {
  budget = budget_with([(:not_started, :lateness)], left: 0)
  expect budget.highest_in_reach([bundle_of(:c, 1, 0), bundle_of(:a, 0, 2)]) == Letter.a
}
