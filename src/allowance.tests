// Setting how many tokens a course gives.
import test_tabs { BrowserTab, css }
import server/scenarios
import ./classroom { at, Classroom, ecology, published_course, set_clock }
import ./courses
import ./main { play }

with scenarios, test_tabs

fn saved_allowance(course: Classroom) -> Int? {
  course.instructor.send(Server.courses.one(course.id)).details.allowance
}

fn choose(tab: BrowserTab, option: Str) {
  tab.type("Tokens for each student", option)
  tab.click("Save")
}

fn is_refused(tab: BrowserTab) -> Bool {
  tab.has_text(css("label + .field-error"), "tokens can't be lowered or turned on")
}

test "tokens start off, and can be set freely until there's work" {
  play(() => {
    course = published_course()
    expect saved_allowance(course) is none
    tab = course.open("settings")
    for (option, saved) in [("20", some(20)), ("0", some(0)), ("Off", none), ("2", some(2))] {
      choose(tab, option)
      expect saved_allowance(course) == saved
    }
  })
}

test "once there's work, tokens can only be raised or turned off" {
  play(() => {
    (course, labs, _) = ecology()
    course.enroll("Ann").hand_in(labs[0])
    set_clock("03-02T12:00")
    tab = course.open("settings")
    choose(tab, "1")
    expect is_refused(tab) and saved_allowance(course) == 2
    choose(tab, "3")
    expect saved_allowance(course) == 3
    choose(tab, "Off")
    expect saved_allowance(course) is none
    choose(tab, "20")
    expect is_refused(tab) and saved_allowance(course) is none
  })
}

test "once a course with tokens has work, an assignment that has none takes notice too" {
  play(() => {
    (course, labs, wolves) = ecology()
    course.set_due(labs[1], at("03-03T12:00"))
    course.enroll("Ann").hand_in(labs[0])
    set_clock("03-02T12:00")
    expect course.set_due(each(copy labs[2], copy wolves), at("03-05T12:00")) fails e
      and e.message.contains("7 days' notice")
    course.set_due(labs[2], at("03-10T12:00"))
    course.set_allowance(none)
    course.set_due(labs[2], at("03-05T12:00"))
  })
}
