import tasks
import server/scenarios
import ../share/grades { lab }
import ./classroom { published_course }
import ./main { play }

with scenarios

test "a piece is returned, revised and accepted, and is then final" {
  play(() => {
    course = published_course()
    (ann, pond) = (course.enroll("Ann"), course.post("Pond", lab))
    ann.hand_in(pond, "Frogs.")
    expect ann.client.send(ann.marking(pond, :accepted, "")) fails e
      and e.message == "That's only for the course's instructor."
    expect course.mark(ann, pond, :returned, " ") fails e and e.field == "feedback"
    course.mark(ann, pond, :returned, "Count them.")
    expect ann.history(pond).status is :returned
    ann.hand_in(pond, "Nine frogs.")
    expect ann.history(pond).status is :waiting
    course.mark(ann, pond, :accepted)
    expect ann.history(pond).status is :accepted
    expect ann.hand_in(pond, "Ten frogs.") fails e
      and e.message.starts_with("This has been accepted")
  })
}

test "a verdict lands on the version that was read, and a newer one stays unmarked" {
  play(() => {
    course = published_course()
    (ann, pond) = (course.enroll("Ann"), course.post("Pond", lab))
    ann.hand_in(pond, "Frogs.")
    marking = ann.marking(pond, each(:accepted, :returned), "I read about frogs.")
    ann.hand_in(pond, "Toads.")
    course.instructor.send(marking)
    expect ann.verdict_counts(pond) == [1, 0]
    expect ann.history(pond).status is :waiting
  })
}

test "a version can't be marked before it's handed in" {
  play(() => {
    course = published_course()
    (ann, pond) = (course.enroll("Ann"), course.post("Pond", lab))
    ann.hand_in(pond)
    for number in [-1, 0, 2] {
      reading = Reading {
        course_id: course.id,
        assignment_id: pond,
        student_id: ann.id,
        number,
        verdict_count: 0,
      }

      expect course.instructor.send(Server.verdicts.give(Seen.of(reading), :accepted, "")) fails e
        and e.message == "That version hasn't been handed in."
    }
  })
}

test "a verdict can be corrected, even after closing, but not by a tab that hasn't seen it" {
  play(() => {
    course = published_course()
    (ann, pond) = (course.enroll("Ann"), course.post("Pond", lab))
    ann.hand_in(pond)
    stale = ann.marking(pond, :returned, "From another tab.")
    course.mark(ann, pond, :accepted)
    expect course.instructor.send(stale) fails e
      and e.message == "This version has been marked since you opened it."
    course.close_after_notice()
    course.mark(ann, pond, :returned, "I pressed the wrong button.")
    expect ann.history(pond).status is :returned
    expect ann.history(pond).versions[0].verdicts.map(it => it.outcome)
      == [Outcome.accepted, :returned]
  })
}

test "when a revision races an acceptance, the revision is never what's accepted" {
  play(() => {
    course = published_course()
    (ann, pond) = (course.enroll("Ann"), course.post("Pond", lab))
    ann.hand_in(pond, "Frogs.")
    (accepting, revising) = (ann.marking(pond, :accepted, ""), ann.handing_in(pond, "Toads."))
    instructors_turn = each(0, 1)
    _ = simulate(only: [], () => tasks.map_index(2, turn => {
      if turn == instructors_turn {
        course.instructor.post_call(accepting)
      } else {
        ann.client.post_call(revising)
      }
    }))

    history = ann.history(pond)
    match history.versions.map(it => it.verdicts.size) {
      [1] => expect history.status is :accepted
      [1, 0] => expect history.status is :waiting
      else => expect false
    }
  })
}
