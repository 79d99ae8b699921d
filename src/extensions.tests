import test_tabs { css }
import server/scenarios
import ../share/grades { lab }
import ./classroom { at, published_course, set_clock }
import ./main { play }

with scenarios, test_tabs

test "a student's due date is the later of the two on each screen, and nobody else's changes" {
  play(() => {
    course = published_course()
    (ann, bo) = (course.enroll("Ann"), course.enroll("Bo"))
    pond = course.post("Pond", lab, due: at("03-08T12:00"))
    soil = course.post("Soil", lab, due: at("03-15T12:00"))
    course.extend(ann, pond, at("03-20T12:00"))
    course.extend(ann, soil, at("03-10T12:00"))
    for student in [copy ann, copy bo] { student.aim_for(:c) }
    expect ann.open("progress").texts(css(".slot > *"))
      == ["Soil", "Due Mar 15", "Pond", "Due Mar 20"]
    expect bo.open("progress").texts(css(".slot > *"))
      == ["Pond", "Due Mar 8", "Soil", "Due Mar 15"]
    expect ann.open("work").has_text(css("li:last-child small"), "Due Mar 20")
    expect ann.open("work/{pond}").has_text(css("hgroup p"), "Due Mar 20")

    course.set_due(pond, at("03-25T12:00"))
    expect ann.history(pond).assignment.details.due == at("03-25T12:00")
    course.set_due(pond, none)
    expect ann.history(pond).assignment.details.due is none
    expect course.extend(ann, pond, at("03-26T12:00")) fails e
      and e.message == "This assignment has no due date to extend."
    course.set_due(pond, at("03-08T12:00"))
    expect ann.history(pond).assignment.details.due == at("03-20T12:00")
  })
}

test "an extension can be put off, takes notice to end sooner, and can't be removed" {
  play(() => {
    course = published_course()
    (ann, pond) = (course.enroll("Ann"), course.post("Pond", lab, due: at("03-01T12:00")))
    set_clock("03-06T11:59")
    for due in ["03-03T12:00", "03-04T12:00", "03-20T12:00", "03-13T12:00"] {
      course.extend(ann, pond, at(due))
    }

    expect course.extend(ann, pond, at("03-13T11:58")) fails e
      and e.message.starts_with("An extension is only brought forward with 7 days' notice.")
    expect course.extend(ann, pond, none) fails e and e.message.ends_with("can't be removed.")
    expect ann.client.send(ann.extending(pond, at("03-30T12:00"))) fails e and e.kind is :forbidden
    expect ann.history(pond).assignment.details.due == at("03-13T12:00")
  })
}

test "an extension that was held up doesn't replace a later one" {
  play(() => {
    course = published_course()
    (ann, pond) = (course.enroll("Ann"), course.post("Pond", lab, due: at("03-01T12:00")))
    held_up = ann.extending(pond, at("03-15T12:00"))
    course.extend(ann, pond, at("03-20T12:00"))
    expect course.instructor.send(held_up) fails e and e.kind is :invalid
    expect ann.history(pond).assignment.details.due == at("03-20T12:00")
  })
}

test "work that an extension covers stays on time, even if the server's clock has been set back" {
  play(() => {
    course = published_course()
    (ann, pond) = (course.enroll("Ann"), course.post("Pond", lab, due: at("03-15T12:00")))
    set_clock("03-21T12:00")
    ann.hand_in(pond)
    expect ann.open("work/{pond}").is_visible("Late")
    course.extend(ann, pond, at("03-25T12:00"))
    set_clock("03-01T12:00")
    expect course.extend(ann, pond, at("03-20T12:00")) fails e
      and e.message.contains("handed in on time")
    course.set_due(pond, at("03-10T12:00"))
    expect not ann.open("work/{pond}").is_visible("Late")
  })
}

test "an instructor gives and changes an extension on a student's standing" {
  play(() => {
    course = published_course()
    (ann, pond) = (course.enroll("Ann"), course.post("Pond", lab, due: at("03-01T12:00")))
    _ = course.post("Soil", lab)
    tab = course.open("students/{ann.id}")
    expect not tab.is_visible("Extend Soil")
    tab.click("Extend Pond")
    tab.type("Extended to", "2027-03-05T12:00")
    tab.click("Save")
    expect ann.history(pond).assignment.details.due == at("03-05T12:00")
    expect tab.has_text(css("li small"), "Due Mar 5")
      and tab.has_text(css("li small"), "(extended)")

    tab.click("Extend Pond")
    expect tab.value("Extended to") == "2027-03-05T12:00"
    for (typed, reason) in [("2027-03-04T12:00", "7 days' notice"), ("", "can't be removed")] {
      tab.type("Extended to", typed)
      tab.click("Save")
      expect tab.has_text(css("label + .field-error"), reason)
    }

    tab.type("Extended to", "2027-03-06T12:00")
    tab.click("Save")
    expect ann.history(pond).assignment.details.due == at("03-06T12:00")
  })
}
