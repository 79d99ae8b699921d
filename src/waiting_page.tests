// What the waiting page shows while it's open, and what its button accepts.
import test_tabs { browser_only, BrowserTab, css }
import server/scenarios { becomes_true, wait }
import ../share/grades { Letter }
import ./account { signed_in }
import ./classroom { Classroom, ecology, hand_in_by_turns, Learner, padding, set_clock, text_file }
import ./main { play }

with scenarios, test_tabs

pub fn open_waiting_page(course: Classroom, assignment_id: Str) -> BrowserTab {
  course.open("assignments/{assignment_id}/waiting")
}

pub fn follow_link(course: Classroom, count: Int) -> BrowserTab {
  tab = course.open("assignments")
  tab.click("{count} to mark")
  tab
}

pub fn five_students(course: Classroom) -> List<Learner> {
  course.enroll_each(["Ann", "Bo", "Cy", "Di", "Ed"])
}

// The name on each piece, and then any labels that it has.
pub fn names_and_labels(tab: BrowserTab) -> List<Text> {
  tab.texts(css("article h2, article .badge"))
}

fn grades_of(students: [Learner]) -> List<Letter?> { students.map(it => it.standing().earned()) }

test "an assignment's count leads to its waiting pieces, which one press accepts" {
  play(() => {
    (course, labs, wolves) = ecology()
    students = course.enroll_each(["Ann", "Bo", "Cy"])
    hand_in_by_turns(students, labs[0], more_words: 0)
    students[0].hand_in(wolves)
    tab = course.open("assignments")
    tab.click("3 to mark")
    expect tab.texts(css("hgroup > *")) == ["Lab 1", "3 pieces waiting"]
    expect names_and_labels(tab) == ["Ann", "Bo", "Cy"]
    expect tab.texts(css(".address")) == ["ann@example.com", "bo@example.com", "cy@example.com"]
    expect tab.texts(css(".writing")) == ["Notes by Ann.", "Notes by Bo.", "Notes by Cy."]

    tab.type("Feedback", "Good field notes.")
    tab.click("Accept all")
    expect tab.is_visible("3 pieces were accepted.") and tab.is_visible("Nothing is waiting")
    expect not tab.screen().contains("Good field notes.")
    expect grades_of(students) == [Letter.c, :c, :c]
    for student in students {
      expect student.open("work/{labs[0]}").texts(css(".verdict strong, .verdict p"))
        == ["Version 1 accepted", "Good field notes."]
    }

    expect course.open("marking").texts(css("li a")) == ["Ann: Wolves"]
  })
}

test "the pieces go in the marking list's order, with any late label and file, and keep their cost" {
  play(() => {
    (course, labs, _) = ecology()
    (ann, bo) = (course.enroll("Ann"), course.enroll("Bo"))
    course.accept(ann, [copy labs[0]])
    set_clock("03-07T12:00")
    ann.hand_in(labs[1])
    set_clock("03-09T12:00")
    bo.hand_in(labs[1], "Frogs.", cost: 1, file: text_file("pond.txt", "9"))

    tab = open_waiting_page(course, labs[1])
    expect tab.texts(css("article h2, article .badge, .attachment"))
      == ["Bo", "Late", "pond.txt", "Ann"]
    address = tab.attribute("pond.txt", "href") else panic("it's a link")
    expect course.instructor.get(address).body == "9"

    tab.click("Accept all")
    expect (ann.tokens_left(), bo.tokens_left()) == (2, 1)
    expect bo.open("progress").texts(css(".tokens h3, .tokens li strong"))
      == ["Spent", "Lab 2, version 1"]
    expect grades_of([ann, bo]) == [Letter.c, :c]
  })
}

test "a piece is shown as its newest version, and links to that version's marking screen" {
  play(() => {
    (course, labs, _) = ecology()
    ann = course.enroll("Ann")
    for text in ["Frogs.", "Toads."] { ann.hand_in(labs[0], text) }
    tab = open_waiting_page(course, labs[0])
    expect tab.texts(css(".writing")) == ["Toads."]
    tab.click("Mark alone: Ann")
    expect tab.is_visible("Verdict on version 2")
    tab.click("Accept")
    tab.back()
    expect tab.is_visible("Nothing is waiting") and names_and_labels(tab) == []
  })
}

test "a piece that's returned first stays returned, and a verdict from the page can be corrected" {
  play(() => {
    (course, labs, _) = ecology()
    students = course.enroll_each(["Ann", "Bo", "Cy"])
    hand_in_by_turns(students, labs[0])
    tab = open_waiting_page(course, labs[0])
    tab.type("Feedback", "Good field notes.")
    tab.click("Mark alone: Bo")
    tab.type("Feedback", "Count them.")
    tab.click("Return for revision")
    tab.back()
    expect names_and_labels(tab) == ["Ann", "Cy"] and tab.value("Feedback") == "Good field notes."
    tab.click("Accept all")
    expect tab.is_visible("2 pieces were accepted.")
    expect students[1].history(labs[0]).status is :returned

    tab.visit("/courses/{course.id}/marking/{labs[0]}/{students[2].id}/1")
    tab.click("Correct this verdict")
    tab.type("Feedback", "This is Ann's.")
    tab.click("Return for revision")
    expect students[2].open("work/{labs[0]}").texts(css(".verdict strong"))
      == ["Version 1 returned", "Version 1 accepted (since corrected)"]
    expect grades_of(students) == [Letter.c, none, none]
  })
}

test "a removed student's piece is left out, and is waiting when they're let back in" {
  play(() => {
    (course, labs, _) = ecology()
    (ann, di) = (course.enroll("Ann"), course.enroll("Di"))
    hand_in_by_turns([ann, copy di], labs[0])
    course.remove(di)
    tab = open_waiting_page(course, labs[0])
    expect names_and_labels(tab) == ["Ann"]
    tab.click("Accept all")
    expect tab.is_visible("1 piece was accepted.")
    course.let_back_in(di)
    expect di.history(labs[0]).status is :waiting
  })
}

test "a press that's sent twice gives each piece one verdict, and counts them all" {
  play(() => {
    (course, labs, _) = ecology()
    students = course.enroll_each(["Ann", "Bo"])
    hand_in_by_turns(students, labs[0])
    tab = open_waiting_page(course, labs[0])
    tab.type("Feedback", "Good field notes.")
    tab.set_network(each(:lost_reply(1), :repeat(5s)))
    tab.click("Accept all")
    expect becomes_true(45s, () => tab.is_visible("2 pieces were accepted."))
    wait(45s)
    expect students.map(it => it.verdict_counts(labs[0])) == [[1], [1]]
    tab.reload()
    expect tab.is_visible("Nothing is waiting") and not tab.is_visible("Accept all")
    expect not tab.screen().contains("Good field notes.")
  })
}

test "work that comes in while the page is open is announced, and only shown when that's asked for" {
  play(() => {
    (course, labs, _) = ecology()
    students = course.enroll_each(["Ann", "Bo", "Cy"])
    hand_in_by_turns(students, labs[0], more_words: 0)
    tab = open_waiting_page(course, labs[0])
    students[0].hand_in(labs[0], "Toads.")
    course.mark(students[1], labs[0], :returned)
    hand_in_by_turns([course.enroll("Di")], labs[0], more_words: 0)
    expect becomes_true(15s, () => names_and_labels(tab) == ["Cy"])
    expect tab.has_text(css(".alert"), "2 pieces have come in or been revised")
    tab.click("Show the new work")
    expect tab.texts(css(".writing")) == ["Notes by Cy.", "Toads.", "Notes by Di."]
    expect names_and_labels(tab) == ["Cy", "Ann", "New", "Di", "New"]
    expect not tab.is_visible(css(".alert"))
  })
}

test "a revision or a piece that the page hasn't shown stays unmarked, whenever it came" {
  play(() => {
    (course, labs, _) = ecology()
    students = course.enroll_each(["Ann", "Bo", "Cy"])
    hand_in_by_turns(students[..2], labs[0])
    (tab, is_in_flight) = (open_waiting_page(course, labs[0]), each(true, false))
    if is_in_flight {
      tab.set_network(:late_request(5s))
      tab.click("Accept all")
    }

    for student in students[1..] { student.hand_in(labs[0], "Toads.") }
    wait(15s)
    if not is_in_flight { tab.double_click("Accept all") }
    expect becomes_true(15s, () => names_and_labels(tab) == [])
    expect students.map(it => it.verdict_counts(labs[0])) == [[1], [0, 0], [0]]
    expect not tab.is_visible("Accept all") and not tab.is_visible("Nothing is waiting")
    tab.set_network(:ok)
    tab.click("Show the new work")
    tab.click("Accept all")
    expect students.map(it => it.verdict_counts(labs[0])) == [[1], [0, 1], [1]]
  })
}

test "a revision that comes after Accept all is new work, and doesn't get the earlier feedback" {
  play(() => {
    (course, labs, _) = ecology()
    (ann, bo) = (course.enroll("Ann"), course.enroll("Bo"))
    hand_in_by_turns([copy ann, bo], labs[1])
    tab = follow_link(course, 2)
    tab.type("Feedback", "Well done.")
    tab.click("Accept all")
    course.mark(ann, labs[1], :returned)
    ann.hand_in(labs[1], "Toads.")
    wait(5s)
    expect names_and_labels(tab) == []
    expect tab.has_text(css(".alert"), "1 piece has come in or been revised")

    tab.click("Show the new work")
    expect names_and_labels(tab) == ["Ann", "New"] and tab.has_text(css("article"), "Version 2")
    expect tab.texts(css(".writing")) == ["Toads."] and tab.value("Feedback") == ""
    tab.click("Accept all")
    expect ann.history(labs[1]).versions[1].verdicts.map(it => (it.outcome, it.feedback))
      == [(:accepted, "")]
    expect ann.tokens_left() == 2
  })
}

test "a piece that dropped off is announced as new work when its student is let back in" {
  play(() => {
    (course, labs, _) = ecology()
    students = five_students(course)
    hand_in_by_turns(students[..3], labs[0])
    tab = follow_link(course, 3)
    for is_removed in [true, false] {
      course.set_removed(students[1], is_removed)
      wait(5s)
      expect names_and_labels(tab) == ["Ann", "Cy"]
    }

    tab.click("Show the new work")
    expect names_and_labels(tab) == ["Ann", "Cy", "Bo", "New"]
  })
}

test "after the closing, one press on a phone accepts a class of 150" {
  set_time_limit(5m)
  play(() => {
    (course, labs, _) = ecology()
    for number in 1..=150 { course.enroll("S{number}").hand_in(labs[0], padding(300)) }

    set_clock("04-01T12:00")

    // A month has passed, so Ida has to sign in again.
    tab = signed_in("Ida").open_tab("/courses/{course.id}/assignments")
    tab.resize(390, 800)
    expect tab.is_visible("Closed")
    tab.click("150 to mark")
    expect names_and_labels(tab).size == 150
    tab.click("Accept all")
    expect tab.is_visible("150 pieces were accepted.")
    tab.click("Students")
    for page in 1..=6 {
      if page > 1 { tab.click("Next page") }
      expect tab.texts(css("tbody .seal.earned")) == List.filled(25, Text("C"))
    }
  })
}

test "the link and the page fit on a phone" {
  browser_only()
  play(() => {
    (course, labs, _) = ecology()
    course.enroll("annlee".repeat(10)).hand_in(labs[0], "frogs".repeat(50))
    tab = course.open("assignments")
    tab.resize(320, 640)
    expect not tab.overflows_horizontally(css("html"))
    tab.click("1 to mark")
    expect not tab.overflows_horizontally(css("html, article, .address, .writing"))
  })
}
