import tasks
import test_tabs { browser_only, BrowserTab, css }
import server/scenarios { becomes_true, wait }
import ../share/grades { Letter }
import ./account { signed_in }
import ./classroom { Classroom, ecology, Learner, published_course, set_clock, text_file }
import ./main { play }

with scenarios, test_tabs

fn open_batch(course: Classroom, assignment_id: Str) -> BrowserTab {
  course.open("assignments/{assignment_id}/waiting")
}

fn authors(tab: BrowserTab) -> List<Text> { tab.texts(css("article h2")) }

fn grades_of(students: [Learner]) -> List<Letter?> { students.map(it => it.standing().earned()) }

// Enrolls each of these students in turn, and has them hand in the assignment.
fn handed_in_by(course: Classroom, assignment_id: Str, names: [Str]) -> List<Learner> {
  names.map(name => {
    student = course.enroll(name)
    student.hand_in(assignment_id, "Notes by {name}.")
    wait(1m)
    student
  })
}

test "an assignment's count leads to its waiting pieces, which one press accepts" {
  play(() => {
    (course, labs, wolves) = ecology()
    students = handed_in_by(course, labs[0], ["Ann", "Bo", "Cy"])
    students[0].hand_in(wolves)
    tab = course.open("assignments")
    tab.click("3 to mark")
    expect tab.texts(css("hgroup > *")) == ["Lab 1", "3 pieces waiting"]
    expect authors(tab) == ["Ann", "Bo", "Cy"]
    expect tab.texts(css(".address")) == ["ann@example.com", "bo@example.com", "cy@example.com"]
    expect tab.texts(css(".writing")) == ["Notes by Ann.", "Notes by Bo.", "Notes by Cy."]

    tab.type("Feedback", "Good field notes.")
    tab.click("Accept all")
    expect tab.is_visible("3 pieces were accepted.") and tab.is_visible("Nothing is waiting")
    expect not tab.screen().contains("Good field notes.")
    expect grades_of(students) == [Letter.c, :c, :c]
    for student in students {
      expect student.open("work/{labs[0]}").texts(css(".verdict strong, .verdict p"))
        == ["Version 1 accepted", "Good field notes."]
    }

    expect course.open("marking").texts(css("li a")) == ["Ann: Wolves"]
  })
}

test "the pieces go in the marking list's order, with any late label and file, and keep their cost" {
  play(() => {
    (course, labs, _) = ecology()
    (ann, bo) = (course.enroll("Ann"), course.enroll("Bo"))
    course.accept(ann, [copy labs[0]])
    set_clock("03-07T12:00")
    ann.hand_in(labs[1])
    set_clock("03-09T12:00")
    bo.hand_in(labs[1], "Frogs.", cost: 1, file: text_file("pond.txt", "9"))

    tab = open_batch(course, labs[1])
    expect tab.texts(css("article h2, article .badge, .attachment"))
      == ["Bo", "Late", "pond.txt", "Ann"]
    address = tab.attribute("pond.txt", "href") else panic("it's a link")
    expect course.instructor.get(address).body == "9"

    tab.click("Accept all")
    expect (ann.tokens_left(), bo.tokens_left()) == (2, 1)
    expect bo.open("progress").texts(css(".tokens h3, .tokens li strong"))
      == ["Spent", "Lab 2, version 1"]
    expect grades_of([ann, bo]) == [Letter.c, :c]
  })
}

test "a piece is shown as its newest version, and links to that version's marking screen" {
  play(() => {
    (course, labs, _) = ecology()
    ann = course.enroll("Ann")
    for text in ["Frogs.", "Toads."] { ann.hand_in(labs[0], text) }
    tab = open_batch(course, labs[0])
    expect tab.texts(css(".writing")) == ["Toads."]
    tab.click("Mark alone: Ann")
    expect tab.is_visible("Verdict on version 2")
    tab.click("Accept")
    tab.back()
    expect tab.is_visible("Nothing is waiting") and authors(tab) == []
  })
}

test "work that comes in while the page is open is announced, and only shown when that's asked for" {
  play(() => {
    (course, labs, _) = ecology()
    students = handed_in_by(course, labs[0], ["Ann", "Bo", "Cy"])
    tab = open_batch(course, labs[0])
    students[0].hand_in(labs[0], "Toads.")
    course.mark(students[1], labs[0], :returned)
    _ = handed_in_by(course, labs[0], ["Di"])
    expect becomes_true(15s, () => authors(tab) == ["Cy"])
    expect tab.has_text(css(".alert"), "2 pieces have come in or been revised")
    tab.click("Show the new work")
    expect tab.texts(css(".writing")) == ["Notes by Cy.", "Toads.", "Notes by Di."]
    expect tab.texts(css("article h2, article .badge")) == ["Cy", "Ann", "New", "Di", "New"]
    expect not tab.is_visible(css(".alert"))
  })
}

test "a piece that's returned first stays returned, and a verdict from the page can be corrected" {
  play(() => {
    (course, labs, _) = ecology()
    students = handed_in_by(course, labs[0], ["Ann", "Bo", "Cy"])
    tab = open_batch(course, labs[0])
    tab.type("Feedback", "Good field notes.")
    tab.click("Mark alone: Bo")
    tab.type("Feedback", "Count them.")
    tab.click("Return for revision")
    tab.back()
    expect authors(tab) == ["Ann", "Cy"] and tab.value("Feedback") == "Good field notes."
    tab.click("Accept all")
    expect tab.is_visible("2 pieces were accepted.")
    expect students[1].history(labs[0]).status is :returned

    tab.visit("/courses/{course.id}/marking/{labs[0]}/{students[2].id}/1")
    tab.click("Correct this verdict")
    tab.type("Feedback", "This is Ann's.")
    tab.click("Return for revision")
    expect students[2].open("work/{labs[0]}").texts(css(".verdict strong"))
      == ["Version 1 returned", "Version 1 accepted (since corrected)"]
    expect grades_of(students) == [Letter.c, none, none]
  })
}

test "a removed student's piece is left out, and is waiting when they're let back in" {
  play(() => {
    (course, labs, _) = ecology()
    di = copy handed_in_by(course, labs[0], ["Ann", "Di"])[1]
    course.remove(di)
    tab = open_batch(course, labs[0])
    expect authors(tab) == ["Ann"]
    tab.click("Accept all")
    expect tab.is_visible("1 piece was accepted.")
    course.let_back_in(di)
    expect di.history(labs[0]).status is :waiting
  })
}

test "a press that's sent twice gives each piece one verdict, and counts them all" {
  play(() => {
    (course, labs, _) = ecology()
    students = handed_in_by(course, labs[0], ["Ann", "Bo"])
    tab = open_batch(course, labs[0])
    tab.type("Feedback", "Good field notes.")
    tab.set_network(each(:lost_reply(1), :repeat(5s)))
    tab.click("Accept all")
    expect becomes_true(45s, () => tab.is_visible("2 pieces were accepted."))
    wait(45s)
    expect students.map(it => it.verdict_counts(labs[0])) == [[1], [1]]
    tab.reload()
    expect tab.is_visible("Nothing is waiting") and not tab.is_visible("Accept all")
    expect not tab.screen().contains("Good field notes.")
  })
}

test "only the course's instructor can open the page, or send what its button does" {
  play(() => {
    (course, labs, _) = ecology()
    (ann, bo) = (course.enroll("Ann"), course.enroll("Bo"))
    bo.hand_in(labs[0], "Frogs.")
    accepting = course.accepting_all(labs[0])
    for (person, reason) in [
      (copy bo.client, "That's only for the course's instructor."),
      (ann.client, "That's only for the course's instructor."),
      (signed_in("admin"), "You aren't in that course."),
      (published_course("Jo").instructor, "You aren't in that course."),
    ] {
      tab = person.open_tab("/courses/{course.id}/assignments/{labs[0]}/waiting")
      expect tab.texts(css("h1")) == [reason] and not tab.received_text().contains("Frogs.")
      expect person.send(accepting) fails e and e.message == reason
    }

    expect bo.history(labs[0]).status is :waiting
  })
}

test "a revision or a piece that the page hasn't shown stays unmarked, whenever it came" {
  play(() => {
    (course, labs, _) = ecology()
    students = handed_in_by(course, labs[0], ["Ann", "Bo"]) + [course.enroll("Cy")]
    (tab, is_in_flight) = (open_batch(course, labs[0]), each(true, false))
    if is_in_flight {
      tab.set_network(:late_request(5s))
      tab.click("Accept all")
    }

    for student in students[1..] { student.hand_in(labs[0], "Toads.") }
    wait(15s)
    if not is_in_flight { tab.double_click("Accept all") }
    expect becomes_true(15s, () => authors(tab) == [])
    expect students.map(it => it.verdict_counts(labs[0])) == [[1], [0, 0], [0]]
    expect not tab.is_visible("Accept all") and not tab.is_visible("Nothing is waiting")
    tab.set_network(:ok)
    tab.click("Show the new work")
    tab.click("Accept all")
    expect students.map(it => it.verdict_counts(labs[0])) == [[1], [0, 1], [1]]
  })
}

test "going back to the page doesn't slip in a revision, and following its link afresh shows all" {
  play(() => {
    (course, labs, _) = ecology()
    students = handed_in_by(course, labs[0], ["Ann", "Bo", "Cy"])
    tab = open_batch(course, labs[0])
    tab.click("Mark alone: Cy")
    students[0].hand_in(labs[0], "Toads.")
    wait(15s)
    tab.back()
    expect authors(tab) == ["Bo", "Cy"] and tab.is_visible("Show the new work")
    tab.click("Assignments")
    tab.click("3 to mark")
    expect authors(tab) == ["Bo", "Cy", "Ann"] and not tab.is_visible("Show the new work")
  })
}

test "a stale press leaves alone those who were marked or removed since, and accepts the rest" {
  play(() => {
    (course, labs, _) = ecology()
    students = handed_in_by(course, labs[0], ["Ann", "Bo", "Cy", "Di"])
    stale = course.accepting_all(labs[0])
    course.mark(students[0], labs[0], :accepted)
    course.mark(students[1], labs[0], :returned)
    course.remove(students[2])
    expect course.instructor.send(stale) == 1
    expect course.instructor.send(stale) == 0
    course.let_back_in(students[2])
    expect students.map(it => it.history(labs[0]).status)
      == [:accepted, :returned, :waiting, :accepted]
    expect students.map(it => it.verdict_counts(labs[0])) == [[1], [1], [0], [1]]
  })
}

test "a request that names a piece twice, or work that isn't there, accepts each real one once" {
  play(() => {
    (course, labs, _) = ecology()
    students = handed_in_by(course, labs[0], ["Ann", "Bo"])
    (ann, bo) = (copy students[0].id, copy students[1].id)
    named: List<(Text, Int)> = [(ann, 1), (ann, 1), (bo, 0), (bo, 2), ("nobody", 1)]
    shown = named.map(((student_id, number)) => Shown { student_id, number })
    expect course.instructor.send(Server.batches.accept(course.id, labs[1], shown, "")) == 0
    expect course.instructor.send(Server.batches.accept(course.id, labs[0], shown, "")) == 1
    expect students.map(it => it.verdict_counts(labs[0])) == [[1], [0]]
  })
}

test "when two tabs' presses race a revision, each piece is accepted once, and never the revision" {
  set_time_limit(2m)
  play(() => {
    (course, labs, _) = ecology()
    students = handed_in_by(course, labs[0], ["Ann", "Bo"])
    (accepting, revising) =
      (course.accepting_all(labs[0]), students[1].handing_in(labs[0], "Toads."))
    students_turn = each(0, 1, 2)
    counts = simulate(only: [], () => tasks.map_index(3, turn => {
      if turn != students_turn { return course.instructor.send(accepting) }
      _ = students[1].client.post_call(revising)
      0
    }))

    match counts.sum() {
      1 => expect students.map(it => it.verdict_counts(labs[0])) == [[1], [0, 0]]
      2 => expect students.map(it => it.verdict_counts(labs[0])) == [[1], [1]]
      else => expect false
    }
  })
}

test "after the closing, one press on a phone accepts a class of 150" {
  set_time_limit(5m)
  play(() => {
    (course, labs, _) = ecology()
    for number in 1..=150 {
      course.enroll("S{number}").hand_in(labs[0], "frog ".repeat(300))
    }

    set_clock("04-01T12:00")

    // A month has passed, so Ida has to sign in again.
    tab = signed_in("Ida").open_tab("/courses/{course.id}/assignments")
    tab.resize(390, 800)
    expect tab.is_visible("Closed")
    tab.click("150 to mark")
    expect authors(tab).size == 150
    tab.click("Accept all")
    expect tab.is_visible("150 pieces were accepted.")
    tab.click("Students")
    for page in 1..=6 {
      if page > 1 { tab.click("Next page") }
      expect tab.texts(css("tbody .seal.earned")) == List.filled(25, Text("C"))
    }
  })
}

test "the link and the page fit on a phone" {
  browser_only()
  play(() => {
    (course, labs, _) = ecology()
    course.enroll("annlee".repeat(10)).hand_in(labs[0], "frogs".repeat(50))
    tab = course.open("assignments")
    tab.resize(320, 640)
    expect not tab.overflows_horizontally(css("html"))
    tab.click("1 to mark")
    expect not tab.overflows_horizontally(css("html, article, .address, .writing"))
  })
}
