import calls { Edit, Seen }
import server/access_test { Customer }
import server/scenarios { Reply, TestClient, anonymous }
import server/two_worlds
import ../share/grades { lab }
import ../share/scheme { usual_scheme }
import ./account { joined, signed_in }
import ./batches { Shown }
import ./budgets
import ./classroom { at, Classroom, Learner, published_course, text_file, unpublished_course }
import ./enrollment
import ./extensions { Extension }
import ./handing_in
import ./main { play }
import ./marking
import ./namesakes { ann_lee }
import ./people { id_of, invited }
import ./progress
import ./verdicts { Reading }
import ./work

// This fails if a user can see or change what's another's, or use what's only for admins. It finds
// each export by itself.
test "each route keeps users apart" with scenarios {
  set_time_limit(5m)
  access_test.run(play, set_up_users, [
    :shared("/_calls/account/join"),
    :shared("/_calls/reset/*"),
    :shared_input("POST /_calls/enrollment/join", "code"),  // A code works for whoever has it.
    // Someone who is removed from one course keeps their others. roster.tests covers this route.
    :outlives_removal("/_calls/courses/mine"),
  ])
}

// The test above lets a `:shared` route send anything. This one plays a scene twice, changing only
// a secret, and fails if any route then sends an outsider something different.
test "a student can't tell what another's email address is" with scenarios {
  set_time_limit(5m)
  two_worlds.run(play, worlds => {
    (admin, (bo, _)) = (signed_in("admin"), invited("bo"))
    _ = worlds.secretly_either(
      owner: admin,
      outsiders: [bo, anonymous()],
      () => admin.post_call(Server.people.invite("Ann", "ann@example.com", :student)),
      () => admin.post_call(Server.people.invite("Ann", "amy@example.com", :student)),
    )
  })
}

test "a classmate can't tell what a student's email address is" with scenarios {
  set_time_limit(5m)
  two_worlds.run(
    play,
    worlds => {
      course = published_course()
      (bo, pond) = (course.enroll("Bo"), course.post("Pond", lab))
      _ = worlds.secretly_either(
        owner: course.instructor,
        outsiders: [copy bo.client],
        () => hand_in_as_ann_lee(course, pond, "ann"),
        () => hand_in_as_ann_lee(course, pond, "amy"),
      )
      ann_id = copy course.instructor.send(Server.marking.list(course.id))[0].student_id
      pry(course.id, ann_id, pond, [copy bo.client])
    },
    // Bo would try the password that every test user has, and be signed in as her.
    except: ["POST /_calls/account/sign_in"],
  )
}

test "a classmate can't tell that a student has handed in work" with scenarios {
  set_time_limit(5m)
  two_worlds.run(play, worlds => {
    (course, ann, pond, outsiders) = class_with_outsiders()
    call = ann.handing_in(pond, "Frogs.")
    _ = worlds.secretly(owner: ann.client, outsiders: outsiders, () => ann.client.post_call(call))
    pry(course.id, ann.id, pond, outsiders)
  })
}

test "a classmate can't tell what a student's verdict was" with scenarios {
  set_time_limit(5m)
  two_worlds.run(play, worlds => {
    (course, ann, pond, outsiders) = class_with_outsiders()
    ann.hand_in(pond)
    _ = worlds.secretly_either(
      owner: course.instructor,
      outsiders: outsiders,
      () => course.instructor.post_call(ann.marking(pond, :accepted, "Splendid.")),
      () => course.instructor.post_call(ann.marking(pond, :returned, "Try again.")),
    )
    pry(course.id, ann.id, pond, outsiders)
  })
}

test "a classmate can't tell what a student's target is" with scenarios {
  set_time_limit(5m)
  two_worlds.run(play, worlds => {
    (course, ann, pond, outsiders) = class_with_outsiders()
    _ = worlds.secretly_either(
      owner: ann.client,
      outsiders: outsiders,
      () => ann.client.post_call(Server.progress.choose_target(course.id, :a)),
      () => ann.client.post_call(Server.progress.choose_target(course.id, :c)),
    )
    pry(course.id, ann.id, pond, outsiders)
  })
}

test "a classmate can't tell that a student has been given an extension or a token" with scenarios {
  set_time_limit(5m)
  two_worlds.run(play, worlds => {
    (course, ann, pond, outsiders) = class_with_outsiders()
    course.set_due(pond, at("03-08T12:00"))
    (extending, giving) = (ann.extending(pond, at("03-15T12:00")), ann.giving_tokens(1))
    _ = worlds.secretly(owner: course.instructor, outsiders: outsiders, () => {
      course.instructor.send(giving)
      course.instructor.post_call(extending)
    })

    pry(course.id, ann.id, pond, outsiders)
  })
}

fn hand_in_as_ann_lee(course: Classroom, assignment_id: Str, mailbox: Str) -> Reply {
  student = ann_lee(course, mailbox)
  student.client.post_call(student.handing_in(assignment_id, "Frogs."))
}

// Returns a course, Ann, an assignment, and a classmate and an admin who mustn't learn about her.
fn class_with_outsiders() -> (Classroom, Learner, Text, List<TestClient>) {
  course = published_course()
  course.set_allowance(2)
  (ann, bo, pond) = (course.enroll("Ann"), course.enroll("Bo"), course.post("Pond", lab))

  // The first hand-in that a server ever gets takes a few milliseconds longer, which would show in
  // its time. That mustn't be the secret one.
  bo.hand_in(course.post("Moss", lab))
  (course, ann, pond, [bo.client, signed_in("admin")])
}

// These calls need several ids that agree, which two_worlds can't make up.
fn pry(course_id: Text, student_id: Text, assignment_id: Str, outsiders: [TestClient]) {
  reading = Reading { course_id, assignment_id, student_id, number: 1, verdict_count: 0 }
  change = Edit.of(Extension { due: none }, Extension { due: at("03-30T12:00") })
  shown: List<Shown> = [Shown { student_id, number: 1 }]
  for outsider in outsiders {
    expect outsider.send(Server.work.history(course_id, assignment_id, student_id)) fails _
    expect outsider.send(Server.batches.waiting(course_id, assignment_id)) fails _
    expect outsider.send(Server.batches.accept(course_id, assignment_id, shown, "")) fails _
    expect outsider.send(Server.progress.standing(course_id, student_id)) fails _
    expect outsider.send(Server.budgets.one(course_id, student_id)) fails _
    expect outsider.send(Server.budgets.give(course_id, student_id, Seen.of(0), 1)) fails _
    expect outsider.send(
      Server.extensions.give(course_id, assignment_id, student_id, change)
    ) fails _
    expect outsider.send(Server.verdicts.give(Seen.of(reading), :accepted, "")) fails _
    expect outsider.get("/attachments/{course_id}/{assignment_id}/{student_id}/1").status() is 403
      | 404
    _ = outsider.post_call(
      Server.handing_in.send(course_id, assignment_id, Seen.of(0), 0, "Frogs.", none)
    )
  }
}

// What a student may use is listed after `except`, so that a route that's added later is refused.
const not_for_students = """
  /_calls/* except /_calls/account/* /_calls/reset/* /_calls/session /_calls/sign_out /_calls/live
  /_calls/courses/mine /_calls/courses/one /_calls/enrollment/join /_calls/schemes/published
  /_calls/progress/* /_calls/work/* /_calls/handing_in/* /_calls/budgets/one
  """

// This is called twice, to set up two courses on one server.
fn set_up_users(name: Str) -> Customer {
  (signed_out, admin) = (joined("old-{name}"), signed_in("admin"))
  expect signed_out.post("/_calls/sign_out", "").status() == 204
  course = unpublished_course(name)
  var scheme = usual_scheme()
  scheme.kinds[0].plural = "{name} labs"
  course.publish(scheme)
  course.set_allowance(2)

  (student, leaver) = (course.enroll("student-{name}"), course.enroll("left-{name}"))
  (pond, _) = (course.post("Pond of {name}", lab), course.post("Soil of {name}", lab))
  fern = course.post("Fern of {name}", lab)
  leaver.hand_in(fern, "By {name}")
  expect course.instructor.send(course.accepting_all(fern, "For {name}")) == 1

  for author in [copy leaver, copy student] {
    author.hand_in(pond, "By {name}", file: text_file("{name}.txt", name))
    expect author.client.get("/attachments/{course.id}/{pond}/{author.id}/1").status() == 200
    course.mark(author, pond, :returned, "For {name}")
  }

  student.hand_in(course.post("Moss of {name}", lab), "By {name}")
  tide = course.post("Tide of {name}", lab, due: at("03-20T12:00"))
  course.extend(student, tide, at("03-25T12:00"))
  course.instructor.send(student.giving_tokens(1))
  course.delete(course.post("Spare of {name}", lab))

  // Only an invitation that's still open can be withdrawn, and the test doesn't come to one by
  // itself. Without this request to copy, it would leave that route untested.
  admin.send(Server.people.invite("guest-{name}", "guest-{name}@example.com", :student))
  admin.send(Server.people.withdraw(id_of(admin, "guest-{name}")))

  Customer {
    people: [copy course.instructor, copy student.client],
    staff: [admin],
    staff_only: ["/_calls/people/*"],
    refused: [(signed_out, "/_calls/account/my_name"), (student.client, not_for_students)],
    leavers: [
      (
        leaver.client,
        course.instructor.new_call(Server.enrollment.set_removed(course.id, leaver.id, true)),
      ),
    ],
  }
}
