import server/saved_state
import ../share/grades { Letter }

test "old targets are moved once, even a removed student's, and the rules allow that" {
  var before = State {}
  before.enrollments.put(("bio", "ann"), Enrollment { email: "ann@example.com", old_target: :a })
  before.enrollments.put(("bio", "bo"), Enrollment {})
  before.enrollments.put(("bio", "rex"), Enrollment { old_target: :c, is_removed: true })

  var db = copy before, tx = saved_state.fake_tx("", Moment.epoch(), 0)
  for key in keys_to_move(db) { move(edit db, key) }
  saved_state.run_rules(before, db, edit tx)
  expect tx.broken_rule is none
  expect db.targets.all().values() == [Private("bio/ann", Letter.a), Private("bio/rex", Letter.c)]
  expect db.enrollments.all().values()
    == [Enrollment { email: "ann@example.com" }, Enrollment {}, Enrollment { is_removed: true }]
  expect keys_to_move(db).is_empty()
}
