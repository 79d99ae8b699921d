// What a student's tokens still put in reach.
import test_tabs { css }
import server/scenarios
import ./account { signed_in }
import ./classroom { at, Classroom, ecology, Learner, set_clock }
import ./main { play }

with scenarios, test_tabs

// What the student is told, which is also on their instructor's screen.
fn reach(course: Classroom, student: Learner) -> Text {
  told = student.open("progress").texts(css(".reach"))
  expect course.open("students/{student.id}").texts(css(".reach")) == told
  told.join("")
}

// Everyone's session has ended by then, so they sign in again.
fn on_1_april(course: Classroom, student: Learner, name: Str) -> (Classroom, Learner) {
  set_clock("04-01T12:00")
  (
    Classroom { ..course, instructor: signed_in("Ida") },
    Learner { ..student, client: signed_in(name) },
  )
}

fn takes(tokens: Str, letter: Str = "A") -> Text {
  "{letter} would take {tokens} if the rest were handed in now and accepted."
}

test "a target that takes too many tokens is out of reach, until an extension makes it cheaper" {
  play(() => {
    (course, labs, _) = ecology()
    cy = course.enroll("Cy")
    set_clock("03-16T12:00")
    expect reach(course, cy) == ""
    cy.aim_for(:a)
    expect reach(course, cy)
      == "{takes("3 tokens")} A is out of reach. The highest grade in reach is B."

    course.extend(cy, labs[2], at("03-20T12:00"))
    expect reach(course, cy) == takes("2 tokens")
    expect cy.open("progress").texts(css(".slot > *"))[..4]
      == ["Lab 3", "Due Mar 20", "Lab 1", "Due Mar 1 · 1 token"]
    cy.aim_for(:c)
    expect reach(course, cy) == takes("0 tokens", letter: "C")
    expect cy.open("progress").texts(css(".slot strong")) == ["Lab 3"]
  })
}

test "a second revision counts toward a target's cost, and after closing only waiting work does" {
  play(() => {
    (course, labs, _) = ecology()
    di = course.enroll("Di")
    di.aim_for(:a)
    di.hand_in(labs[0], "Frogs.")
    course.mark(di, labs[0], :returned)
    set_clock("03-04T12:00")
    di.hand_in(labs[0], "Toads.")
    course.mark(di, labs[0], :returned)
    di.hand_in(labs[1])
    set_clock("03-09T12:00")
    expect di.tokens_left() == 2 and reach(course, di) == takes("1 token")
    expect di.open("progress").texts(css(".slot strong")) == ["Lab 2", "Lab 3", "Lab 1", "Wolves"]

    (closed, later) = on_1_april(course, di, "Di")
    expect reach(closed, later)
      == "The course has closed, so only accepted and waiting work is in reach. A is out of reach. The highest grade in reach is C."
  })
}

test "a student who can afford no grade is told so" {
  play(() => {
    (course, _, _) = ecology(allowance: 0)
    cy = course.enroll("Cy")
    cy.aim_for(:c)
    set_clock("03-16T12:00")
    expect reach(course, cy)
      == "{takes("1 token", letter: "C")} C is out of reach. No grade is in reach."
  })
}

test "an extension doesn't get past the course's closing" {
  play(() => {
    (course, labs, _) = ecology()
    bo = course.enroll("Bo")
    bo.aim_for(:c)
    course.extend(bo, labs[2], at("04-05T12:00"))
    (closed, later) = on_1_april(course, bo, "Bo")
    expect later.hand_in(labs[2], cost: 1) fails e
      and e.message.starts_with("This course has closed")
    expect reach(closed, later).ends_with("No grade is in reach.")
  })
}
