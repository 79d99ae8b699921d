import test_tabs { css, open_tab }
import server/scenarios
import ../share/grades { essay, lab, Letter }
import ./account { join_by_form, joined, signed_in }
import ./classroom { ecology, published_course }
import ./main { play }
import ./people { id_of, invited }

with scenarios

test "an instructor's courses are listed newest first, and only to them" with test_tabs {
  play(() => {
    (ida, jo) = (invited("Ida", :instructor).0, invited("Jo", :instructor).0)
    _ = ida.send(Server.courses.create(CourseDetails { title: "Botany" }))
    _ = jo.send(Server.courses.create(CourseDetails { title: "Poetry" }))
    tab = ida.open_tab("/")
    tab.click("New course")
    tab.type("Title", "Ecology")
    tab.click("Create course")
    tab.visit("/")
    expect tab.texts(css(".course-card h2")) == ["Ecology", "Botany"]
  })
}

test "a student can't make a course" with test_tabs {
  play(() => {
    ann = joined("Ann")
    expect not ann.open_tab("/").is_visible("New course")
    expect ann.send(Server.courses.create(CourseDetails { title: "Easy A" })) fails e
      and e.message.starts_with("Only an instructor can make a course.")
  })
}

test "an instructor who is made a student keeps their course, and can't make another"
    with test_tabs {
  play(() => {
    (course, labs, _) = ecology()
    (ann, admin) = (course.enroll("Ann"), signed_in("admin"))
    ann.hand_in(labs[0])
    admin.send(Server.people.set_role(id_of(admin, "Ida"), :student))
    tab = course.instructor.open_tab("/")
    expect tab.texts(css(".course-card h2, .badge"))
      == ["Ecology with Ida", "Teaching", "1 to mark"]
    expect not tab.is_visible("New course")
    for control in ["Ecology with Ida", "Start marking", "Accept"] { tab.click(control) }
    expect ann.standing().earned() == Letter.c
    expect course.instructor.send(Server.courses.create(CourseDetails { title: "Botany" })) fails e
      and e.message.starts_with("Only an instructor can make a course.")
  })
}

test "a newcomer has no courses, and a sign-out clears every tab" with test_tabs {
  play(() => {
    tab = open_tab("/")
    join_by_form(tab, "Ann")
    expect tab.is_visible("No courses yet")
    open_tab("/").click("Sign out")
    expect tab.is_visible("Sign in") and not tab.is_visible("No courses yet")
  })
}

test "a course's new title and its closing reach its students" with test_tabs {
  play(() => {
    course = published_course()
    (student, tab) = (course.enroll("Ann").open("grades"), course.open("settings"))
    tab.type("Title", "Field Ecology")
    tab.type("Closes", "2027-02-01T12:00")
    tab.click("Save")
    expect scenarios.becomes_true(
      15s,
      () => student.has_text(css(".course-name"), "Field Ecology Closed"),
    )
  })
}

test "a course's card shows a student their grade, and an instructor what's to mark"
    with test_tabs {
  play(() => {
    course = published_course()
    (ann, wolves) = (course.enroll("Ann"), course.post("Wolves", essay))
    course.accept(ann, [course.post("Moss", lab), course.post("Pond", lab)])
    ann.aim_for(:a)
    for id in [copy wolves, course.post("Soil", lab), course.post("Tide", lab)] { ann.hand_in(id) }
    course.mark(ann, wolves, :returned)
    (student, instructor) = (ann.client.open_tab("/"), course.instructor.open_tab("/"))
    expect student.texts(css(".badge")) == ["Earned C", "Aiming for A", "1 to revise"]
    expect instructor.texts(css(".badge")) == ["Teaching", "2 to mark"]
    student.click("Ecology with Ida")
    instructor.click("Ecology with Ida")
    expect student.texts(css("h1")) == ["Your grade"] and instructor.texts(css("h1")) == ["Marking"]
  })
}

test "students see the name that their instructor has changed to" with test_tabs {
  play(() => {
    course = published_course()
    tab = course.instructor.open_tab("/account")
    expect not tab.is_visible("People")
    tab.type("Your name", "Dr. Okonkwo")
    tab.click("Change name")
    expect course.enroll("Ann").client.open_tab("/").texts(css(".course-card p")) == ["Dr. Okonkwo"]
  })
}
