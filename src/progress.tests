import test_tabs { css }
import server/scenarios { becomes_true }
import ../share/grades { essay, lab }
import ./classroom { published_course, unpublished_course }
import ./main { play }

with scenarios, test_tabs

test "a student's list of work has their own status for each assignment" {
  play(() => {
    course = published_course()
    (ann, bo) = (course.enroll("Ann"), course.enroll("Bo"))
    expect ann.open("work").is_visible("No assignments have been posted yet.")

    wolves = course.post("Wolves", essay)
    (moss, pond, soil) =
      (course.post("Moss", lab), course.post("Pond", lab), course.post("Soil", lab))
    course.accept(ann, [moss])
    course.accept(bo, [pond, soil])
    ann.hand_in(pond)
    ann.hand_in(wolves)
    course.mark(ann, wolves, :returned)
    tab = ann.open("work")
    expect tab.texts(css("li a")) == ["Moss", "Pond", "Soil", "Wolves"]
    expect tab.texts(css("li .badge"))
      == ["Accepted", "Awaiting marking", "Not started", "Needs revision"]
  })
}

test "a student sees their grade, and just what each target still takes" {
  play(() => {
    course = published_course()
    (ann, wolves) = (course.enroll("Ann"), course.post("Wolves", essay))
    _ = course.post("Bees", lab)
    course.accept(ann, ["Moss", "Pond", "Soil", "Tide"].map(title => course.post(title, lab)))
    tab = ann.open("progress")
    expect tab.texts(css(".standing dd")) == ["C", "–", "No target chosen yet"]

    tab.click("Aim for A")
    expect tab.texts(css(".standing dd")) == ["C", "A", "2 essays"]
    expect tab.texts(css(".plan h3"))
      == ["3 of 3 labs accepted, and 1 extra", "0 of 2 essays accepted"]
    expect tab.texts(css(".slot strong, .slot.unposted"))
      == ["Moss", "Pond", "Soil", "Wolves", "Not posted yet"]
    expect tab.texts(css(".bundle li"))
      == ["3 of 3 labs", "0 of 2 essays", "2 of 2 labs", "0 of 1 essay", "2 of 2 labs"]
    expect (tab.count(css(".pip.filled")), tab.count(css(".pip"))) == (7, 10)
    expect tab.texts(css(".bundle .seal.earned")) == ["C"]

    ann.hand_in(wolves)
    tab.click("Aim for B")
    expect tab.texts(css(".standing dd"))
      == ["C", "B", "1 essay", "If the work awaiting marking is accepted, that leaves nothing."]
    expect tab.texts(css(".slot small")) == ["Accepted", "Accepted", "Awaiting marking"]
    expect tab.texts(css(".plan h3"))[1] == "0 of 1 essay accepted"

    course.mark(ann, wolves, :accepted)
    expect becomes_true(
      15s,
      () => tab.texts(css(".standing dd")) == ["B", "B", "Nothing. The target is met."],
    )
    tab.click("Aim for C")
    expect tab.texts(css(".standing .seal")) == ["B", "C"]
  })
}

test "an assignment counts once, however many of its versions are accepted" {
  play(() => {
    course = published_course()
    (ann, pond) = (course.enroll("Ann"), course.post("Pond", lab))
    ann.hand_in(pond, "Frogs.")
    accepting_first = ann.marking(pond, :accepted, "")
    ann.hand_in(pond, "Toads.")
    course.instructor.send(accepting_first)
    expect ann.open("progress").texts(css(".bundle li"))[0] == "0 of 3 labs"
    course.mark(ann, pond, :accepted)
    expect ann.open("progress").texts(css(".bundle li"))[0] == "1 of 3 labs"
  })
}

test "only a student can choose a target, and only one that's published" {
  play(() => {
    course = unpublished_course()
    (ann, aiming) = (course.enroll("Ann"), Server.progress.choose_target(course.id, :a))
    expect ann.open("progress")
      .is_visible("You're in. Your instructor hasn't published the grades yet.")
    expect ann.client.send(aiming) fails e and e.message == "This course doesn't offer the grade A."
    expect course.instructor.send(aiming) fails e and e.kind is :forbidden
  })
}

test "a slot shows its due date only until the piece is started" {
  play(() => {
    course = published_course()
    ann = course.enroll("Ann")
    _ = course.post("Moss", lab, due: Clock.now() + 48h)
    pond = course.post("Pond", lab, due: Clock.now() + 96h)
    ann.hand_in(pond)
    course.mark(ann, pond, :returned)
    ann.aim_for(:c)
    expect ann.open("progress").texts(css(".slot > *"))
      == ["Pond", "Needs revision", "Moss", "Due Mar 3"]
  })
}
