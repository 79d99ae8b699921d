import calls { Seen }
import test_tabs { browser_only, BrowserTab, css }
import server/scenarios { becomes_true, wait }
import ./classroom { Classroom, ecology, Learner, set_clock }
import ./handing_in
import ./main { play }

with scenarios, test_tabs

fn open_batch(course: Classroom, assignment_id: Str) -> BrowserTab {
  course.open("assignments/{assignment_id}/waiting")
}

fn authors(tab: BrowserTab) -> List<Text> { tab.texts(css("article h2")) }

// Enrolls each of these students in turn, and has them hand in the assignment.
fn handed_in_by(course: Classroom, assignment_id: Str, names: [Str]) -> List<Learner> {
  names.map(name => {
    student = course.enroll(name)
    student.hand_in(assignment_id, "Notes by {name}.")
    wait(1m)
    student
  })
}

test "an assignment's count leads to its waiting pieces, and to no other assignment's" {
  play(() => {
    (course, labs, wolves) = ecology()
    students = handed_in_by(course, labs[0], ["Ann", "Bo", "Cy"])
    students[0].hand_in(wolves)
    tab = course.open("assignments")
    tab.click("3 to mark")
    expect tab.texts(css("hgroup > *")) == ["Lab 1", "3 pieces waiting"]
    expect authors(tab) == ["Ann", "Bo", "Cy"]
    expect tab.texts(css(".address")) == ["ann@example.com", "bo@example.com", "cy@example.com"]
    expect tab.texts(css(".writing")) == ["Notes by Ann.", "Notes by Bo.", "Notes by Cy."]
  })
}

test "the pieces go in the marking list's order, each with any late label and file" {
  play(() => {
    (course, labs, _) = ecology()
    (ann, bo) = (course.enroll("Ann"), course.enroll("Bo"))
    course.accept(ann, [copy labs[0]])
    set_clock("03-07T12:00")
    ann.hand_in(labs[1])
    set_clock("03-09T12:00")
    file: calls.Upload<10_000_000> = calls.Upload {
      client_file_name: "pond.txt",
      client_content_type: "text/plain",
      bytes: "9",
    }

    bo.client.send(Server.handing_in.send(course.id, labs[1], Seen.of(0), 1, "Frogs.", file))

    tab = open_batch(course, labs[1])
    expect tab.texts(css("article h2, article .badge, .attachment"))
      == ["Bo", "Late", "pond.txt", "Ann"]
    address = tab.attribute("pond.txt", "href") else panic("it's a link")
    expect course.instructor.get(address).body == "9"
  })
}

test "a piece is shown as its newest version, and links to that version's marking screen" {
  play(() => {
    (course, labs, _) = ecology()
    ann = course.enroll("Ann")
    for text in ["Frogs.", "Toads."] { ann.hand_in(labs[0], text) }
    tab = open_batch(course, labs[0])
    expect tab.texts(css(".writing")) == ["Toads."]
    tab.click("Mark alone: Ann")
    expect tab.is_visible("Verdict on version 2")
    tab.click("Accept")
    tab.back()
    expect tab.is_visible("Nothing is waiting") and authors(tab) == []
  })
}

test "work that comes in while the page is open is announced, and only shown when that's asked for" {
  play(() => {
    (course, labs, _) = ecology()
    students = handed_in_by(course, labs[0], ["Ann", "Bo", "Cy"])
    tab = open_batch(course, labs[0])
    students[0].hand_in(labs[0], "Toads.")
    course.mark(students[1], labs[0], :returned)
    _ = handed_in_by(course, labs[0], ["Di"])
    expect becomes_true(15s, () => authors(tab) == ["Cy"])
    expect tab.has_text(css(".alert"), "2 pieces have come in or been revised")
    tab.click("Show the new work")
    expect tab.texts(css(".writing")) == ["Notes by Cy.", "Toads.", "Notes by Di."]
    expect not tab.is_visible(css(".alert"))
  })
}

test "the link and the page fit on a phone" {
  browser_only()
  play(() => {
    (course, labs, _) = ecology()
    course.enroll("annlee".repeat(10)).hand_in(labs[0], "frogs".repeat(50))
    tab = course.open("assignments")
    tab.resize(320, 640)
    expect not tab.overflows_horizontally(css("html"))
    tab.click("1 to mark")
    expect not tab.overflows_horizontally(css("html, article, .address, .writing"))
  })
}
