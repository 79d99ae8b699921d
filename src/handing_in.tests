import server/scenarios { wait }
import ../share/grades { bundle_of, essay, lab }
import ../share/scheme { scheme_of }
import ../share/syllabus { AssignmentDetails }
import ./assignments
import ./classroom { at, ecology, published_course, set_clock, text_file }
import ./main { play }

with scenarios

test "each version is kept, and a blank or repeated one is refused" {
  play(() => {
    course = published_course()
    (ann, pond) = (course.enroll("Ann"), course.post("Pond", lab))
    expect ann.history(pond).status is :not_started
    expect ann.hand_in(pond, " \n") fails e and e.message == "There's nothing to hand in yet."
    ann.hand_in(pond, "Frogs.")
    expect ann.hand_in(pond, "Frogs. ") fails e
      and e.message == "This is the same as your last version."
    ann.hand_in(pond, "Frogs and newts.")
    expect ann.history(pond).versions.map(it => copy it.text) == ["Frogs.", "Frogs and newts."]
    expect ann.history(pond).status is :waiting
  })
}

test "a version that has only zero-width spaces is blank" {
  play(() => {
    course = published_course()
    (ann, pond) = (course.enroll("Ann"), course.post("Pond", lab))
    expect ann.hand_in(pond, "\u{200b} \u{2060}") fails e
      and e.message == "There's nothing to hand in yet."
  })
}

test "a version that was held up doesn't overtake a later one" {
  play(() => {
    course = published_course()
    (ann, pond) = (course.enroll("Ann"), course.post("Pond", lab))
    held_up = ann.handing_in(pond, "A rough draft.")
    ann.hand_in(pond, "The final text.")
    expect ann.client.send(held_up) fails e
      and e.message.starts_with("You've handed in another version")
  })
}

test "work is taken until the course closes, and again if it's reopened" {
  play(() => {
    course = published_course()
    (ann, pond) = (course.enroll("Ann"), course.post("Pond", lab))
    course.close_at(Clock.now() + 1h)
    ann.hand_in(pond, "In time.")
    wait(1h)
    expect ann.hand_in(pond, "Too late.") fails e
      and e.message.starts_with("This course has closed")
    course.close_at(none)
    ann.hand_in(pond, "In time again.")
  })
}

test "the first piece of work fixes the grades, apart from easing them" {
  play(() => {
    course = published_course()
    (ann, pond) = (course.enroll("Ann"), course.post("Pond", lab))
    course.publish(scheme_of([bundle_of(:a, 9, 2), bundle_of(:b, 2, 1)]))
    ann.hand_in(pond)
    for harder in [
      scheme_of([bundle_of(:a, 9, 2)]),
      scheme_of([bundle_of(:a, 3, 3), bundle_of(:b, 2, 1)]),
    ] {
      expect course.publish(harder) fails e
        and e.message == "Work has been handed in, so no grade can be made harder or removed."
    }

    course.publish(scheme_of([bundle_of(:a, 3, 2), bundle_of(:b, 2, 1), bundle_of(:c, 1, 0)]))
  })
}

test "an assignment that has work can't be deleted, or count as another kind" {
  play(() => {
    course = published_course()
    (ida, pond) = (copy course.instructor, course.post("Pond", lab))
    course.enroll("Ann").hand_in(pond)
    shown = copy ida.send(Server.assignments.list(course.id))[0].assignment
    as_essay = calls.Edit.of(shown.details, AssignmentDetails { ..shown.details, kind: essay })
    expect ida.send(Server.assignments.update(course.id, pond, as_essay)) fails e
      and e.message.ends_with("so its kind can't change.")
    expect ida.send(Server.assignments.delete(course.id, Seen.of(shown))) fails e
      and e.message.ends_with("so it can't be deleted.")
  })
}

test "a piece takes 16 versions of the longest essay, and then only what still fits" {
  play(() => {
    course = published_course()
    (ann, bo) = (course.enroll("Ann"), course.enroll("Bo"))
    (pond, soil) = (course.post("Pond", lab), course.post("Soil", lab))
    for follows in 0..16 {
      ann.client.send(version_of_length(course.id, pond, follows, 60_000))
    }

    expect ann.client.send(version_of_length(course.id, pond, 16, 40_001)) fails e
      and e.message.ends_with("Clear the text, and attach it as a file.")
    ann.client.send(version_of_length(course.id, pond, 16, 40_000))

    // A full piece can still be revised, and takes no room from any other.
    ann.hand_in(pond, "", file: text_file("frogs.txt", "Frogs."))
    ann.client.send(version_of_length(course.id, soil, 0, 60_000))
    bo.client.send(version_of_length(course.id, pond, 0, 60_000))
  })
}

test "a piece takes 100 versions, and the last can still be accepted" {
  play(() => {
    course = published_course()
    (ann, pond) = (course.enroll("Ann"), course.post("Pond", lab))
    for follows in 0..100 {
      ann.client.send(version_of_length(course.id, pond, follows, 10))
    }

    expect ann.hand_in(pond) fails e
      and e.message == "A piece can only have 100 versions. Ask your instructor what to do."
    course.mark(ann, pond, :accepted)
    expect ann.history(pond).status is :accepted
  })
}

// This makes the call without fetching the piece, which grows to a megabyte.
fn version_of_length(
  course_id: Str,
  assignment_id: Str,
  follows: Int,
  length: Int,
) -> calls.ExportCall<()> {
  text = "{follows}".pad_start(length, 'x')
  Server.handing_in.send(course_id, assignment_id, Seen.of(follows), 0, text, none)
}

test "a late version is taken only if its student was shown the cost and has a token" {
  play(() => {
    (course, labs, wolves) = ecology(allowance: 1)
    ann = course.enroll("Ann")
    set_clock("03-09T12:00")
    expect ann.hand_in(labs[0]) fails e and e.message.starts_with("This version now costs a token")
    ann.hand_in(labs[0], cost: 1)
    expect ann.hand_in(labs[1], cost: each(0, 1, 9)) fails e
      and e.message.contains("you have none left")

    // A cost that's lower than the one shown stops nothing.
    ann.hand_in(wolves, cost: 1)
    course.set_due(labs[0], at("03-10T12:00"))
    ann.hand_in(labs[1], cost: 1)
  })
}
