// When a press on a student's form is stopped, so that nothing goes by surprise.
import test_tabs { BrowserTab, css }
import server/scenarios { wait }
import ./classroom { ecology, Learner, set_clock }
import ./main { play }

with scenarios, test_tabs

pub fn attach(tab: BrowserTab, name: Str) {
  tab.add_file(name, "text/plain", "All about {name}")
  tab.type("Attach a file", name)
}

pub fn reminders(tab: BrowserTab) -> List<Text> { tab.texts(css(".lost-file")) }

pub fn reminder_of(name: Str) -> Text {
  "Your draft had {name}, which wasn't kept. Attach it again."
}

// The name of each version's file.
fn files(student: Learner, assignment_id: Str) -> List<Text?> {
  student.history(assignment_id).versions.map(it => it.attachment_name)
}

// A press that follows another too closely is taken for the rest of a double click.
pub fn hand_in(tab: BrowserTab, number: Int) {
  tab.click("Hand in version {number}")
  wait(1s)
}

test "a draft that has lost its file asks for it, and its first press is stopped for free" {
  play(() => {
    (course, labs, _) = ecology(allowance: each(some(2), none))
    ann = course.enroll("Ann")
    had = ann.tokens_left()
    set_clock("03-02T12:00")
    tab = ann.open("work/{labs[0]}")
    tab.type("Your work", "See attached.")
    attach(tab, "lab.txt")
    wait(2s)
    expect reminders(tab) == []
    tab.reload()
    expect tab.value("Your work") == "See attached." and reminders(tab) == [reminder_of("lab.txt")]
    if each(true, false) {
      tab.click("Hand in version 1")
    } else {
      tab.double_click("Hand in version 1")
    }

    wait(1s)
    expect tab.has_text(css(".form-error"), "lab.txt isn't attached")
    expect tab.value("Your work") == "See attached."
    expect files(ann, labs[0]) == [] and ann.tokens_left() == had

    attach(tab, "lab.txt")
    expect reminders(tab) == []
    hand_in(tab, 1)
    expect files(ann, labs[0]) == [some("lab.txt")] and ann.tokens_left() == had.map(it => it - 1)
  })
}

test "after Finish later, a second press goes ahead with no file, and a draft that had none isn't stopped" {
  play(() => {
    (course, labs, _) = ecology()
    (bo, had_file) = (course.enroll("Bo"), each(true, false))
    bo.hand_in(labs[1], "Frogs.")
    course.mark(bo, labs[1], :returned)
    tab = bo.open("work/{labs[1]}")
    tab.click("Revise")
    tab.type("Your work", "Toads.\n\nAnd newts. ")
    if had_file { attach(tab, "map.png") }
    tab.click("Finish later")
    tab.click("Revise")
    expect reminders(tab) == if had_file { [reminder_of("map.png")] } else { List<Text>() }
    if had_file {
      hand_in(tab, 2)
      expect files(bo, labs[1]) == [none]
    }

    hand_in(tab, 2)
    expect files(bo, labs[1]) == [none, none] and bo.tokens_left() == 2
    expect bo.history(labs[1]).versions[1].text == "Toads.\n\nAnd newts. "
    tab.click("Revise")
    expect reminders(tab) == []
  })
}
