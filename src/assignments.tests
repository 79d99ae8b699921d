import test_tabs { css }
import server/scenarios
import ../share/grades { bundle_of, essay, lab }
import ../share/scheme { scheme_of }
import ./classroom { Classroom, published_course }
import ./main { play }

with scenarios

test "an instructor posts, changes and deletes assignments, which go by due date" with test_tabs {
  play(() => {
    tab = published_course().open("assignments")
    for (title, due) in [("Soil", ""), ("Pond", "2027-04-02T17:00"), ("Moss", "2027-03-09T17:00")] {
      tab.click("New lab")
      tab.type("Title", title)
      tab.type("Due (optional)", due)
      tab.click("Post")
    }

    expect tab.texts(css("li strong")) == ["Moss", "Pond", "Soil"]
    expect tab.texts(css("section .badge")) == ["Post 2 more to put every grade in reach"]

    tab.click("Edit Moss")
    tab.type("Counts as one", "essay")
    tab.click("Save")
    tab.click("Delete Pond")
    tab.click("Delete")
    expect tab.texts(css("section h2, li strong")) == ["labs", "Soil", "essays", "Moss"]
  })
}

test "every assignment is of a kind that its course has" {
  play(() => {
    course = published_course()
    expect course.post("Sonnet", 9) fails e
      and e.message == "This course doesn't have that kind of work."

    _ = course.post("Wolves", essay)
    var labs_only = scheme_of([bundle_of(:a, 3, 0)])
    labs_only.kinds.truncate(1)
    expect course.publish(labs_only) fails e and e.message.contains("“Wolves”")
  })
}

test "each assignment shows how the class is getting on with it" with test_tabs {
  play(() => {
    course = published_course()
    (pond, _) = (course.post("Pond", lab), course.post("Soil", lab))
    for name in ["Ann", "Bo", "Cy"] { course.accept(course.enroll(name), [copy pond]) }
    for name in ["Di", "Ed"] { course.enroll(name).hand_in(pond) }
    flo = course.enroll("Flo")
    flo.hand_in(pond)
    course.mark(flo, pond, :returned)
    tab = course.open("assignments")
    expect tab.texts(css("li .badge")) == ["3 accepted", "2 to mark", "1 returned"]
    expect tab.is_disabled("Delete Pond") and not tab.is_disabled("Delete Soil")
  })
}

test "once work is in, the last lab that an A takes stays until it's replaced or the A is eased" {
  play(() => {
    (course, removal) = (published_course(), each(Removal.all))
    ids = [lab, lab, lab, essay, essay].map(kind => course.post("Work", kind))
    course.enroll("Ann").hand_in(ids[0])
    expect take_away(course, ids[2], removal) fails e
      and e.message.starts_with("That would put grade A out of reach.")

    if each(true, false) {
      _ = course.post("Spare", lab)
    } else {
      course.publish(scheme_of([bundle_of(:a, 2, 2), bundle_of(:b, 2, 1), bundle_of(:c, 2, 0)]))
    }

    take_away(course, ids[2], removal)
  })
}

test "a lab can be taken away from a grade that wasn't in reach yet" {
  play(() => {
    course = published_course()
    ids = [lab, lab, lab, essay].map(kind => course.post("Work", kind))
    course.enroll("Ann").hand_in(ids[0])
    take_away(course, ids[2], each(Removal.all))
  })
}

type Removal = delete | make_an_essay

fn take_away(course: Classroom, id: Str, removal: Removal) {
  if removal is :delete { return course.delete(id) }
  details = course.assignment(id).details
  change = Edit.of(details, AssignmentDetails { ..details, kind: essay })
  _ = course.instructor.send(Server.assignments.update(course.id, id, change))
}
