// Long text that someone has typed is kept until they send it or throw it away.
import test_tabs { BrowserTab, css }
import server/scenarios { wait }
import ../share/grades { lab }
import ./classroom { published_course }
import ./main { play }

with scenarios, test_tabs

// `opener` is the button that shows the box, if it needs one.
table TextBox          | label: Str                     | opener: Str {
  revision             | "Your work"                    | "Revise"
  feedback             | "Feedback"                     | ""
  correction           | "Feedback"                     | "Correct this verdict"
  new_instructions     | "What it takes to be accepted" | "New lab"
  changed_instructions | "What it takes to be accepted" | "Edit Pond"
}

// Goes to the box's screen, in a course where Ann's first version has been returned and revised.
fn TextBox.visit(self) -> BrowserTab {
  course = published_course()
  (ann, pond) = (course.enroll("Ann"), course.post("Pond", lab))
  ann.hand_in(pond, "Frogs.")
  course.mark(ann, pond, :returned)
  ann.hand_in(pond, "Toads.")
  match self {
    :revision => ann.open("work/{pond}")
    :feedback => course.open("marking/{pond}/{ann.id}/2")
    :correction => course.open("marking/{pond}/{ann.id}/1")
    :new_instructions | :changed_instructions => course.open("assignments")
  }
}

fn TextBox.open(self, tab: BrowserTab) {
  if @opener != "" { tab.click(@opener) }
}

type Exit = reload | link | own_control

fn TextBox.leave(self, tab: BrowserTab, exit: Exit) {
  match (exit, self) {
    (:reload, _) => tab.reload()
    (:link, _) => {
      // The links can't be pressed while a dialog is over them.
      if tab.is_visible(css("dialog")) { tab.visit("/account") } else { tab.click("Your account") }

      tab.back()
    }
    (_, :revision) => tab.click("Finish later")
    (_, :feedback) => {
      tab.click("Version 1")
      tab.back()
    }
    (_, :correction) => {
      tab.click("Read version 2")
      tab.click("Version 1")
    }
    (_, :new_instructions | :changed_instructions) => tab.press("escape")
  }
}

test "long text that hasn't been saved is back in its box when its writer returns" {
  set_time_limit(2m)
  play(() => {
    (box, exit) = (each(TextBox.all), each(Exit.all))
    tab = box.visit()
    box.open(tab)
    tab.type(box.label, "Half a thought")
    wait(2s)
    box.leave(tab, exit)
    box.open(tab)
    expect tab.value(box.label) == "Half a thought"
  })
}

test "Cancel throws an assignment's changes away" {
  play(() => {
    box = each(TextBox.new_instructions, TextBox.changed_instructions)
    tab = box.visit()
    box.open(tab)
    tab.type(box.label, "Half a thought")
    wait(2s)
    tab.click("Cancel")
    box.open(tab)
    expect tab.value(box.label) == "" and not tab.screen().contains("Half a thought")
  })
}

// Each thing that can take away the form for a student's work.
type Upset = deleted | removed | closed | handed_in_elsewhere | accepted

test "a student's first screen leads to their draft, whatever has become of its form" {
  play(() => {
    course = published_course()
    (ann, pond) = (course.enroll("Ann"), course.post("Pond", lab))
    tab = ann.open("work/{pond}")
    tab.type("Your work", "Half a thought")
    wait(2s)
    tab.close()
    match each(Upset.all) {
      :deleted => course.delete(pond)
      :removed => course.remove(ann)
      :closed => course.close_at(Clock.now())
      :handed_in_elsewhere => ann.hand_in(pond)
      :accepted => course.accept(ann, [pond])
    }

    next_day = ann.client.open_tab("/")
    next_day.click(css(".unsent-drafts a"))
    expect next_day.screen().contains("Half a thought") and next_day.count("Discard") == 1
  })
}
