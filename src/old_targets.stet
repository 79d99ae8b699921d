// Moves the targets that the first release saved into private rows, before any request is served.
import server/private_rows { Private }
import server/rules
import ./state { database, Enrollment, owner_of_work, State }

// Each move is a change of its own, so after a crash the next start does the rest.
pub fn make_private() {
  for key in keys_to_move(database.state()) {
    database.change(rules.no_caller(), (db, _) => move(edit db, key))
  }
}

fn keys_to_move(db: State) -> List<(Text, Text)> {
  db.enrollments.all().to_list().filter(row => row.1.old_target is not none).map(row => row.0)
}

fn move(edit db: State, key: (Text, Text)) {
  enrollment = db.enrollments.get(key) else return
  target = enrollment.old_target else return
  db.targets.put(key, Private(owner_of_work(key.0, key.1), target))
  db.enrollments.put(key, Enrollment { ..enrollment, old_target: none })
}
