// What an assignment's waiting page shows an instructor who reads it, leaves and comes Back.
import test_tabs { BrowserTab, css }
import server/scenarios { becomes_true, wait }
import ./classroom { Classroom, ecology, Learner }
import ./main { play }

with scenarios, test_tabs

// Five pieces of 300 words make a page that's several screens long.
pub fn writing(words: Int = 300) -> Text { "frog ".repeat(words) }

pub fn five_students(course: Classroom) -> List<Learner> {
  ["Ann", "Bo", "Cy", "Di", "Ed"].map(name => course.enroll(name))
}

pub fn hand_in_by_turns(students: [Learner], assignment_id: Str) {
  for student in students {
    student.hand_in(assignment_id, writing())
    wait(1s)
  }
}

pub fn follow_link(course: Classroom, count: Int) -> BrowserTab {
  tab = course.open("assignments")
  tab.click("{count} to mark")
  tab
}

// The name on each piece, and then "New" if it has that label.
fn names_and_labels(tab: BrowserTab) -> List<Text> { tab.texts(css("article h2, article .badge")) }

fn verdict_counts(student: Learner, assignment_id: Str) -> List<Int> {
  student.history(assignment_id).versions.map(it => Int(it.verdicts.size))
}

// This isn't one of the app's screens, so like another site it takes the whole page away.
pub const elsewhere = "/healthz"

test "a revision stays off the page after Back from a reloaded screen or another site" {
  set_time_limit(2m)
  play(() => {
    (course, labs, _) = ecology()
    students = five_students(course)
    hand_in_by_turns(students, labs[2])
    (tab, stays_in_app) = (follow_link(course, 5), each(true, false))
    if stays_in_app { tab.click("Mark alone: Di") } else { tab.visit(elsewhere) }
    students[0].hand_in(labs[2], "Toads.")
    if stays_in_app { tab.reload() }
    tab.back()
    expect names_and_labels(tab) == ["Bo", "Cy", "Di", "Ed"]
    expect tab.has_text(css(".alert"), "1 piece has come in or been revised")
    tab.click("Accept all")
    expect tab.is_visible("4 pieces were accepted.")
    expect verdict_counts(students[0], labs[2]) == [0, 0]
  })
}

test "Back gives each visit to the page as it was left, labels and all" {
  set_time_limit(2m)
  play(() => {
    (course, labs, _) = ecology()
    students = five_students(course)
    hand_in_by_turns(students[..2], labs[0])
    tab = follow_link(course, 2)
    hand_in_by_turns(students[2..3], labs[0])
    wait(5s)
    tab.click("Show the new work")
    tab.click("Assignments")
    hand_in_by_turns(students[3..4], labs[0])
    wait(5s)
    tab.click("4 to mark")
    expect names_and_labels(tab) == ["Ann", "Bo", "Cy", "Di"]
    for _ in 0..2 { tab.back() }
    expect names_and_labels(tab) == ["Ann", "Bo", "Cy", "New"]
    for _ in 0..2 { tab.forward() }
    expect names_and_labels(tab) == ["Ann", "Bo", "Cy", "Di"]
  })
}
