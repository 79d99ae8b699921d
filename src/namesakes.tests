// People choose their own names, so an instructor tells students apart by their addresses.
import calls { Edit }
import test_tabs { browser_only, css }
import server/scenarios
import ../share/grades { lab }
import ./account
import ./classroom { Classroom, Learner, published_course }
import ./main { play }

with scenarios, test_tabs

// Enrolls someone whose address is at example.com, and who then calls themselves Ann Lee.
pub fn ann_lee(course: Classroom, mailbox: Str) -> Learner {
  student = course.enroll(mailbox)
  _ = student.client.send(Server.account.rename(Edit<account.UserName>.of(mailbox, "Ann Lee")))
  Learner { ..student, name: "Ann Lee" }
}

test "an instructor can tell two students of the same name apart while marking" {
  play(() => {
    course = published_course()
    (ann, lee, pond) = (ann_lee(course, "ann"), ann_lee(course, "lee"), course.post("Lab 1", lab))
    ann.hand_in(pond, "Frogs.")
    lee.hand_in(pond, "Newts.")
    tab = course.open("marking")
    expect tab.texts(css("li a, li .address"))
      == ["Ann Lee: Lab 1", "ann@example.com", "Ann Lee: Lab 1", "lee@example.com"]

    (row, address, text) = each((1, "ann@example.com", "Frogs."), (2, "lee@example.com", "Newts."))
    tab.click(css("li:nth-child({row}) a"))
    expect tab.texts(css("hgroup a, .address, .paper")) == ["Ann Lee", address, text]
    tab.click(css("hgroup a"))
    expect tab.texts(css("h1, .address")) == ["Ann Lee", address]
  })
}

// What has become of a student's piece, or of them.
type Stage = waiting | returned | revised | accepted | removed

test "each screen that names a student to their instructor has their address, and nobody else's" {
  set_time_limit(2m)
  play(() => {
    (course, stage) = (published_course(), each(Stage.all))
    (lee, pond) = (ann_lee(course, "lee"), course.post("Pond", lab))
    _ = course.enroll("Bo")
    lee.hand_in(pond, "Frogs.")
    match stage {
      :waiting => {}
      :returned => course.mark(lee, pond, :returned)
      :revised => lee.hand_in(pond, "Toads.")
      :accepted => course.mark(lee, pond, :accepted)
      :removed => course.remove(lee)
    }

    tab = course.open("marking")
    of_the_class: List<Text> = [
      "marking",
      "students",
      "assignments",
      "assignments/{pond}/waiting",
      "grades",
      "settings",
    ]
    of_lee: List<Text> = [
      "students/{lee.id}",
      "marking/{pond}/{lee.id}/1",
      "marking/{pond}/{lee.id}/2",
    ]
    for section in of_the_class + of_lee {
      tab.visit("/courses/{course.id}/{section}")
      shown = tab.screen()
      expect shown.contains("Ann Lee") == shown.contains("lee@example.com")
      if of_lee.has(section) {
        expect shown.contains("Ann Lee") and not shown.contains("bo@example.com")
      }
    }
  })
}

test "a student isn't sent a namesake's address, even on the instructor's screens" {
  play(() => {
    course = published_course()
    (ann, lee, pond) = (ann_lee(course, "ann"), ann_lee(course, "lee"), course.post("Pond", lab))
    for student in [copy ann, copy lee] { student.hand_in(pond) }
    (asker, other, address) =
      each((copy ann, copy lee, "lee@example.com"), (copy lee, copy ann, "ann@example.com"))
    tab = asker.open("progress")
    for section in [
      "work",
      "work/{pond}",
      "assignments/{pond}/waiting",
      "marking",
      "marking/{pond}/{other.id}/1",
      "students",
      "students/{other.id}",
    ] {
      tab.visit("/courses/{course.id}/{section}")
    }

    expect tab.received_text().contains("Ann Lee") and not tab.received_text().contains(address)
  })
}

test "a long address fits on a phone" {
  browser_only()
  play(() => {
    (course, mailbox) = (published_course(), "annlee".repeat(10))
    (lee, pond) = (ann_lee(course, mailbox), course.post("Pond", lab))
    lee.hand_in(pond)
    tab = course.open(each("marking", "marking/{pond}/{lee.id}/1", "students/{lee.id}"))
    tab.resize(320, 640)
    expect tab.texts(css(".address")) == ["{mailbox}@example.com"]
    expect not tab.overflows_horizontally(css("html, hgroup, .address"))
  })
}
