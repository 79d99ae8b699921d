// Once work is in, students get 7 days' notice of an earlier date.
import test_tabs { browser_only, BrowserTab, css }
import time
import server/scenarios { move_clock, wait }
import ../share/grades { lab }
import ./classroom { Classroom, published_course }
import ./courses
import ./main { play }

with scenarios, test_tabs

// Takes a time as it's typed in a field, such as "2027-03-08T12:00".
fn moment(typed: Str) -> Moment { time.parse("{typed}:00Z") else panic("that's a time") }

// This stops a little short, since the steps that follow take time too.
fn wait_until(typed: Str) { wait(moment(typed) - 30s - Clock.now()) }

fn course_with_work(closes: Str) -> Classroom {
  course = published_course()
  course.close_at(moment(closes))
  course.enroll("Ann").hand_in(course.post("Pond", lab))
  course
}

fn saved_closing(course: Classroom) -> Moment? {
  course.instructor.send(Server.courses.one(course.id)).details.closes_at
}

fn save(tab: BrowserTab, label: Str, typed: Str) {
  tab.type(label, typed)
  tab.click("Save")
}

fn asks_for_notice(tab: BrowserTab, label: Str) -> Bool {
  tab.attribute(label, "aria-invalid") == "true"
    and tab.has_text(css("label + .field-error"), "students need 7 days' notice")
}

test "a course that has work can only close sooner with 7 days' notice" {
  play(() => {
    course = course_with_work(closes: "2027-03-31T12:00")
    wait_until("2027-03-01T12:00")
    (tab, before) = (course.open("settings"), course.instructor.send(Server.courses.one(course.id)))
    tab.type("Title", "Field Ecology")
    for too_soon in ["2027-02-28T12:00", "2027-03-08T11:59"] {
      save(tab, "Closes", too_soon)
      expect course.instructor.send(Server.courses.one(course.id)) == before
      expect asks_for_notice(tab, "Closes")
      expect tab.value("Title") == "Field Ecology" and tab.value("Closes") == too_soon
    }

    save(tab, "Closes", "2027-03-08T12:00")
    expect saved_closing(course) == moment("2027-03-08T12:00")
  })
}

test "a closing that's near can be kept, put off or cleared, but a new one takes notice" {
  play(() => {
    course = course_with_work(closes: "2027-03-08T12:00")
    wait_until("2027-03-07T12:00")
    tab = course.open("settings")
    save(tab, "Title", "Field Ecology")
    expect tab.has_text(css(".course-name"), "Field Ecology")
    save(tab, "Closes", "2027-03-09T12:00")
    expect saved_closing(course) == moment("2027-03-09T12:00")
    save(tab, "Closes", "")
    expect saved_closing(course) is none
    save(tab, "Closes", "2027-03-10T12:00")
    expect saved_closing(course) is none and asks_for_notice(tab, "Closes")
    save(tab, "Closes", "2027-03-15T12:00")
    expect saved_closing(course) == moment("2027-03-15T12:00")
  })
}

test "a closing that the field can't show exactly isn't moved by a change of title" {
  play(() => {
    (course, closing) = (published_course(), moment("2027-03-02T12:00") + 30_500ms)
    course.close_at(closing)
    course.enroll("Ann").hand_in(course.post("Pond", lab))
    tab = course.open("settings")
    save(tab, "Title", "Field Ecology")
    expect tab.has_text(css(".course-name"), "Field Ecology") and saved_closing(course) == closing
  })
}

test "an assignment that has work, even a removed student's, is only due sooner with notice" {
  play(() => {
    (course, due) = (published_course(), moment("2027-03-31T12:00"))
    (first, second) = (course.post("Lab 1", lab, due: due), course.post("Lab 2", lab, due: due))
    ann = course.enroll("Ann")
    ann.hand_in(first)
    course.remove(ann)
    wait_until("2027-03-01T12:00")
    (tab, before) = (course.open("assignments"), course.assignment(first))
    tab.click("Edit Lab 1")
    tab.type("What it takes to be accepted", "Count the frogs.")
    for too_soon in ["2027-02-28T12:00", "2027-03-02T12:00"] {
      save(tab, "Due (optional)", too_soon)
      expect course.assignment(first) == before
      expect asks_for_notice(tab, "Due (optional)") and tab.value("Due (optional)") == too_soon
    }

    save(tab, "Due (optional)", "2027-03-08T12:00")
    expect course.assignment(first).details.due == moment("2027-03-08T12:00")
    expect course.assignment(first).details.instructions == "Count the frogs."
    tab.click("Edit Lab 2")
    save(tab, "Due (optional)", "2027-03-02T12:00")
    expect course.assignment(second).details.due == moment("2027-03-02T12:00")
  })
}

test "work that was on time stays so, even if the server's clock has been set back since" {
  play(() => {
    course = published_course()
    (ann, pond) = (course.enroll("Ann"), course.post("Pond", lab, due: moment("2027-03-31T12:00")))
    move_clock(24h * 20)
    ann.hand_in(pond)
    move_clock(24h * -20)
    tab = course.open("assignments")
    tab.click("Edit Pond")
    save(tab, "Due (optional)", "2027-03-15T12:00")
    expect not ann.open("work/{pond}").is_visible("Late")
    expect tab.has_text(css("label + .field-error"), "handed in on time")
    save(tab, "Due (optional)", "2027-03-22T12:00")
    expect course.assignment(pond).details.due == moment("2027-03-22T12:00")
  })
}

test "all of a due date's refusal can be read on a phone" {
  browser_only()
  play(() => {
    tab = course_with_work(closes: "2027-03-31T12:00").open("assignments")
    tab.resize(320, 640)
    tab.click("Edit Pond")
    save(tab, "Due (optional)", "2027-03-02T12:00")
    expect asks_for_notice(tab, "Due (optional)")
    expect not tab.overflows_horizontally(css(".field-error"))
  })
}
