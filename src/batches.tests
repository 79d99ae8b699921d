// The requests behind the waiting page. The page itself is in the waiting_page tests.
import tasks
import test_tabs { css }
import server/scenarios
import ./account { signed_in }
import ./classroom { ecology, hand_in_by_turns, published_course }
import ./main { play }

with scenarios, test_tabs

test "only the course's instructor can open the page, or send what its button does" {
  play(() => {
    (course, labs, _) = ecology()
    (ann, bo) = (course.enroll("Ann"), course.enroll("Bo"))
    bo.hand_in(labs[0], "Frogs.")
    accepting = course.accepting_all(labs[0])
    for (person, reason) in [
      (copy bo.client, "That's only for the course's instructor."),
      (ann.client, "That's only for the course's instructor."),
      (signed_in("admin"), "You aren't in that course."),
      (published_course("Jo").instructor, "You aren't in that course."),
    ] {
      tab = person.open_tab("/courses/{course.id}/assignments/{labs[0]}/waiting")
      expect tab.texts(css("h1")) == [reason] and not tab.received_text().contains("Frogs.")
      expect person.send(accepting) fails e and e.message == reason
    }

    expect bo.history(labs[0]).status is :waiting
  })
}

test "a stale press leaves alone those who were marked or removed since, and accepts the rest" {
  play(() => {
    (course, labs, _) = ecology()
    students = course.enroll_each(["Ann", "Bo", "Cy", "Di"])
    hand_in_by_turns(students, labs[0])
    stale = course.accepting_all(labs[0])
    course.mark(students[0], labs[0], :accepted)
    course.mark(students[1], labs[0], :returned)
    course.remove(students[2])
    expect course.instructor.send(stale) == 1
    expect course.instructor.send(stale) == 0
    course.let_back_in(students[2])
    expect students.map(it => it.history(labs[0]).status)
      == [:accepted, :returned, :waiting, :accepted]
    expect students.map(it => it.verdict_counts(labs[0])) == [[1], [1], [0], [1]]
  })
}

test "a request that names a piece twice, or work that isn't there, accepts each real one once" {
  play(() => {
    (course, labs, _) = ecology()
    students = course.enroll_each(["Ann", "Bo"])
    hand_in_by_turns(students, labs[0])
    (ann, bo) = (copy students[0].id, copy students[1].id)
    named: List<(Text, Int)> = [(ann, 1), (ann, 1), (bo, 0), (bo, 2), ("nobody", 1)]
    shown = named.map(((student_id, number)) => Shown { student_id, number })
    expect course.instructor.send(Server.batches.accept(course.id, labs[1], shown, "")) == 0
    expect course.instructor.send(Server.batches.accept(course.id, labs[0], shown, "")) == 1
    expect students.map(it => it.verdict_counts(labs[0])) == [[1], [0]]
  })
}

test "when two tabs' presses race a revision, each piece is accepted once, and never the revision" {
  set_time_limit(2m)
  play(() => {
    (course, labs, _) = ecology()
    students = course.enroll_each(["Ann", "Bo"])
    hand_in_by_turns(students, labs[0])
    (accepting, revising) =
      (course.accepting_all(labs[0]), students[1].handing_in(labs[0], "Toads."))
    students_turn = each(0, 1, 2)
    counts = simulate(only: [], () => tasks.map_index(3, turn => {
      if turn != students_turn { return course.instructor.send(accepting) }
      _ = students[1].client.post_call(revising)
      0
    }))

    match counts.sum() {
      1 => expect students.map(it => it.verdict_counts(labs[0])) == [[1], [0, 0]]
      2 => expect students.map(it => it.verdict_counts(labs[0])) == [[1], [1]]
      else => expect false
    }
  })
}
