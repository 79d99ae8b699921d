// Where the waiting page puts an instructor who scrolls through it, leaves, comes Back or reloads.
import test_tabs { BrowserTab, css, in_row }
import server/scenarios { wait }
import ./classroom { Classroom, ecology, hand_in_by_turns, Learner }
import ./main { play }
import ./waiting_page { five_students, follow_link, names_and_labels, open_waiting_page }

with scenarios, test_tabs

// Like another site's, these pages take the whole app away. A browser may keep the app's page
// frozen for Back, but only for the first few.
pub fn browse_elsewhere(tab: BrowserTab, pages: Int) {
  for number in 0..pages { tab.visit("/healthz?{number}") }
}

// The part of an 800-pixel window that's clear of a phone's bars.
pub const visible_top = 60.0
pub const visible_bottom = 700.0

// Whether a piece's name and first line are in view.
fn shows_start(tab: BrowserTab, name: Str) -> Bool {
  tab.bounding_box(css("article h2", text: name)).y >= visible_top
    and tab.bounding_box(in_row(name, css(".writing"))).y < visible_bottom
}

fn is_at_top(tab: BrowserTab) -> Bool { tab.bounding_box(css("html")).y == 0.0 }

test "going back to the page doesn't slip in a revision, and following its link afresh shows all" {
  play(() => {
    (course, labs, _) = ecology()
    students = course.enroll_each(["Ann", "Bo", "Cy"])
    hand_in_by_turns(students, labs[0])
    tab = open_waiting_page(course, labs[0])
    tab.click("Mark alone: Cy")
    students[0].hand_in(labs[0], "Toads.")
    wait(15s)
    tab.back()
    expect names_and_labels(tab) == ["Bo", "Cy"] and tab.is_visible("Show the new work")
    tab.click("Assignments")
    tab.click("3 to mark")
    expect names_and_labels(tab) == ["Bo", "Cy", "Ann"] and not tab.is_visible("Show the new work")
  })
}

test "a revision stays off the page after Back from a reloaded screen or another site" {
  set_time_limit(2m)
  play(() => {
    (course, labs, _) = ecology()
    students = five_students(course)
    hand_in_by_turns(students, labs[2])
    (tab, pages_elsewhere) = (follow_link(course, 5), each(0, 1, 8))
    if pages_elsewhere == 0 { tab.click("Mark alone: Di") }
    browse_elsewhere(tab, pages_elsewhere)
    students[0].hand_in(labs[2], "Toads.")
    if pages_elsewhere == 0 { tab.reload() }
    for _ in 0..max(1, pages_elsewhere) { tab.back() }
    wait(5s)
    expect names_and_labels(tab) == ["Bo", "Cy", "Di", "Ed"]
    expect tab.has_text(css(".alert"), "1 piece has come in or been revised")
    tab.click("Accept all")
    expect tab.is_visible("4 pieces were accepted.")
    expect students[0].verdict_counts(labs[2]) == [0, 0]
  })
}

test "Back gives each visit to the page as it was left, labels and all" {
  set_time_limit(2m)
  play(() => {
    (course, labs, _) = ecology()
    students = five_students(course)
    hand_in_by_turns(students[..2], labs[0])
    tab = follow_link(course, 2)
    hand_in_by_turns(students[2..3], labs[0])
    wait(5s)
    tab.click("Show the new work")
    tab.click("Assignments")
    hand_in_by_turns(students[3..4], labs[0])
    wait(5s)
    tab.click("4 to mark")
    expect names_and_labels(tab) == ["Ann", "Bo", "Cy", "Di"]
    for _ in 0..2 { tab.back() }
    expect names_and_labels(tab) == ["Ann", "Bo", "Cy", "New"]
    for _ in 0..2 { tab.forward() }
    expect names_and_labels(tab) == ["Ann", "Bo", "Cy", "Di"]
  })
}

type Lapse = reload | storage_full | erased | damaged

test "reloading shows all that's waiting, and so does Back if the page can't tell what it had shown" {
  set_time_limit(2m)
  play(() => {
    (course, labs, _) = ecology()
    students = five_students(course)
    hand_in_by_turns(students[..3], labs[0])
    tab = follow_link(course, 3)
    lapse = each(Lapse.all)
    if lapse is :storage_full { tab.set_storage_full(true) }
    hand_in_by_turns(students[3..4], labs[0])
    wait(5s)
    tab.click("Show the new work")
    if lapse is not :reload { tab.click("Mark alone: Di") }
    hand_in_by_turns(students[4..], labs[0])
    for key in tab.stored_keys(:session) {
      if lapse is :erased { tab.store(:session, key, none) }
      if lapse is :damaged { tab.store(:session, key, "[") }
    }

    if lapse is :reload { tab.reload() } else { tab.back() }
    wait(1s)
    expect names_and_labels(tab) == ["Ann", "Bo", "Cy", "Di", "Ed"] and is_at_top(tab)
  })
}

// Each has Lab 1 accepted, and the first four or five have Lab 2 waiting.
fn on_their_second_lab(course: Classroom, labs: [Text], count: Int) -> List<Learner> {
  students = five_students(course)
  for student in students[..count] { course.accept(student, labs[..1]) }
  hand_in_by_turns(students[..count], labs[1])
  students
}

test "an open page keeps its order when the marking list's changes, until it's reloaded" {
  set_time_limit(2m)
  play(() => {
    (course, labs, wolves) = ecology()
    students = on_their_second_lab(course, labs, 5)
    tab = follow_link(course, 5)
    tab.hover("Mark alone: Cy")
    students[4].hand_in(wolves)
    wait(1m)
    expect names_and_labels(tab) == ["Ann", "Bo", "Cy", "Di", "Ed"] and not is_at_top(tab)
    tab.reload()
    wait(1s)
    expect names_and_labels(tab) == ["Ed", "Ann", "Bo", "Cy", "Di"] and is_at_top(tab)
    expect course.open("marking").texts(css("li a"))[0] == "Ed: Lab 2"
  })
}

test "new work goes below the rest with its start in view, and stays there after Back" {
  set_time_limit(2m)
  play(() => {
    (course, labs, _) = ecology()
    students = on_their_second_lab(course, labs, 4)
    tab = follow_link(course, 4)
    tab.resize(each(1280, 390), 800)
    hand_in_by_turns(students[4..], labs[1])
    wait(5s)
    tab.click("Show the new work")
    expect names_and_labels(tab) == ["Ann", "Bo", "Cy", "Di", "Ed", "New"]
      and shows_start(tab, "Ed")
    expect tab.is_focused(css("article", showing: "ed@example.com"))
    tab.click("Mark alone: Ed")
    tab.back()
    expect names_and_labels(tab) == ["Ann", "Bo", "Cy", "Di", "Ed", "New"]
    tab.click("Accept all")
    expect tab.is_visible("5 pieces were accepted.")
  })
}

// Ann's piece is twice as long as the rest.
fn open_after_long_piece(
  course: Classroom,
  lab_id: Str,
  width: Int,
) -> (List<Learner>, BrowserTab) {
  students = five_students(course)
  hand_in_by_turns(students[..1], lab_id, more_words: 600)
  hand_in_by_turns(students[1..], lab_id)
  tab = follow_link(course, 5)
  tab.resize(width, 800)
  wait(1s)
  (students, tab)
}

test "Back comes to the start of the next piece, if the one that was left has gone" {
  set_time_limit(2m)
  play(() => {
    (course, labs, _) = ecology()
    (students, tab) = open_after_long_piece(course, labs[1], each(1280, 390))
    tab.click("Mark alone: Bo")
    tab.type("Feedback", "Count them.")
    tab.click("Return for revision")
    if each(true, false) {
      students[0].hand_in(labs[1], "Toads.")
    } else {
      tab.click("Next piece")
      wait(1s)
      tab.click("Accept")
      tab.back()
    }

    tab.back()
    wait(3s)
    expect names_and_labels(tab) == ["Cy", "Di", "Ed"] and shows_start(tab, "Cy")
  })
}

test "Back comes to the piece that was left, or with no next one to the foot, however many have gone" {
  set_time_limit(2m)
  play(() => {
    (course, labs, _) = ecology()
    (students, tab) = open_after_long_piece(course, labs[1], each(1280, 390))
    tab.hover("Mark alone: Ed")
    left_at = tab.bounding_box("Mark alone: Ed").y
    tab.click("Mark alone: Ed")
    for student in students[..2] { course.mark(student, labs[1], :accepted) }
    if each(true, false) { tab.reload() }
    tab.back()
    wait(3s)
    expect (tab.bounding_box("Mark alone: Ed").y - left_at).abs() <= 1.0

    tab.click("Mark alone: Ed")
    tab.click("Accept")
    tab.back()
    wait(3s)
    whole_page = tab.bounding_box(css("html"))
    expect whole_page.y < 0.0 and (whole_page.y + whole_page.height - 800.0).abs() <= 1.0
  })
}

test "if the piece that's being read drops off an open page, the next is shown from its start" {
  set_time_limit(2m)
  play(() => {
    (course, labs, _) = ecology()
    (students, tab) = open_after_long_piece(course, labs[1], 390)
    tab.scroll_by(css("h1"), 0.0, 1200.0)
    wait(1s)
    students[0].hand_in(labs[1], "Toads.")
    wait(5s)
    expect names_and_labels(tab) == ["Bo", "Cy", "Di", "Ed"] and shows_start(tab, "Bo")
  })
}

test "if an earlier piece drops off an open page, the one that's being read stays where it was" {
  set_time_limit(2m)
  play(() => {
    (course, labs, _) = ecology()
    students = five_students(course)
    hand_in_by_turns(students, labs[1], more_words: 600)
    tab = follow_link(course, 5)
    tab.resize(each(1280, 390), 800)
    wait(1s)
    bos_text = in_row("Bo", css(".writing"))
    unread = tab.bounding_box(bos_text)
    tab.scroll_by(css("h1"), 0.0, unread.y + unread.height / 2.0)
    wait(1s)
    was_at = tab.bounding_box(bos_text).y
    expect -unread.height < was_at < 0.0

    course.remove(students[0])
    wait(5s)
    expect names_and_labels(tab) == ["Bo", "Cy", "Di", "Ed"]
    expect (tab.bounding_box(bos_text).y - was_at).abs() <= 2.0
  })
}
