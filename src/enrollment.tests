import test_tabs { css }
import server/scenarios { wait }
import ../share/grades { lab }
import ./account { joined }
import ./classroom { published_course }
import ./courses
import ./main { play }
import ./roster

with scenarios

test "a student joins by the code, however they type it" with test_tabs {
  play(() => {
    code = published_course().open("settings").texts(css(".join-code")).join("")
    tab = joined("Ann").open_tab("/")
    tab.type("Join code", "AAAA-AAAA")
    tab.click("Join course")
    expect tab.is_visible("No course has that code. Check it with your instructor.")
    tab.type("Join code", code.lower_ascii().replace("-", " "))
    tab.click("Join course")
    expect tab.texts(css(".bundle .seal")) == ["A", "B", "C"]
    expect not tab.is_visible("Settings")
    tab.visit(tab.address().replace("progress", "grades"))
    expect tab.is_visible("That's only for the course's instructor.")
  })
}

test "a new code shuts out newcomers who have the old one, and nobody else" with test_tabs {
  play(() => {
    course = published_course()
    (ann, bo, old_code) = (course.enroll("Ann"), joined("Bo"), course.code())
    tab = course.open("settings")
    tab.click("Get a new code")
    tab.click("Replace")
    expect bo.send(Server.enrollment.join(old_code)) fails e and e.field == "code"
    expect bo.send(Server.enrollment.join(course.code())) == course.id
    expect ann.client.send(Server.courses.mine()).courses.size == 1
  })
}

test "an instructor can take another's course, but not their own" {
  play(() => {
    (own, other) = (published_course("Ida"), published_course("Jo"))
    expect own.instructor.send(Server.enrollment.join(own.code())) fails e
      and e.message == "You teach that course, so you can't take it."
    _ = own.instructor.send(Server.enrollment.join(other.code()))
    expect own.instructor.send(Server.courses.mine()).courses.map(it => it.is_teaching)
      == [false, true]
    expect own.instructor.send(Server.enrollment.join_code(other.id)) fails e
      and e.kind is :forbidden
  })
}

test "a closed course's code enrolls nobody new, until the course is reopened" with test_tabs {
  play(() => {
    course = published_course()
    (ann, rex, cy) = (course.enroll("Ann"), course.enroll("Rex"), joined("Cy"))
    ann.hand_in(course.post("Pond", lab))
    course.remove(rex)
    course.close_after_notice()
    wait(24h)
    (tab, joining) = (cy.open_tab("/"), Server.enrollment.join(course.code()))
    tab.type("Join code", course.code())
    tab.click("Join course")
    expect course.instructor.send(Server.roster.list(course.id)).map(it => it.name).sorted()
      == ["Ann", "Rex"]
    expect tab.is_visible("That course has closed, so it isn't taking new students.")
    expect ann.client.send(joining) == course.id
    expect rex.client.send(joining) fails e and e.message.starts_with("You were removed")

    course.close_at(Clock.now() + 24h)
    tab.click("Join course")
    expect tab.address() == "/courses/{course.id}/progress"

    unstarted = published_course("Jo")
    unstarted.close_at(Clock.now())
    expect cy.send(Server.enrollment.join(unstarted.code())) fails e
      and e.message.starts_with("That course has closed")
  })
}
