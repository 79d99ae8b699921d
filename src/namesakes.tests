// People choose their own names, so an instructor tells students apart by their addresses.
import calls { Edit }
import test_tabs { css }
import server/scenarios
import ../share/grades { lab }
import ./account
import ./classroom { Classroom, Learner, published_course }
import ./main { play }

with scenarios, test_tabs

// Enrolls someone whose address is at example.com, and who then calls themselves Ann Lee.
fn ann_lee(course: Classroom, mailbox: Str) -> Learner {
  student = course.enroll(mailbox)
  _ = student.client.send(Server.account.rename(Edit<account.UserName>.of(mailbox, "Ann Lee")))
  student
}

test "an instructor can tell two students of the same name apart while marking" {
  play(() => {
    course = published_course()
    (ann, lee, pond) = (ann_lee(course, "ann"), ann_lee(course, "lee"), course.post("Lab 1", lab))
    ann.hand_in(pond, "Frogs.")
    lee.hand_in(pond, "Newts.")
    tab = course.open("marking")
    expect tab.texts(css("li a, li .address"))
      == ["Ann Lee: Lab 1", "ann@example.com", "Ann Lee: Lab 1", "lee@example.com"]

    (row, address, text) = each((1, "ann@example.com", "Frogs."), (2, "lee@example.com", "Newts."))
    tab.click(css("li:nth-child({row}) a"))
    expect tab.texts(css("hgroup a, .address, .paper")) == ["Ann Lee", address, text]
    tab.click(css("hgroup a"))
    expect tab.texts(css("h1, .address")) == ["Ann Lee", address]
  })
}
