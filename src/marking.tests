import test_tabs { css }
import server/scenarios { becomes_true, wait }
import ../share/grades { essay, lab }
import ./classroom { at, published_course, set_clock }
import ./main { play }

with scenarios, test_tabs

test "pieces that would complete a bundle come first, and otherwise the oldest does" {
  play(() => {
    course = published_course()
    (ann, bo, cy, di) =
      (course.enroll("Ann"), course.enroll("Bo"), course.enroll("Cy"), course.enroll("Di"))
    (moss, pond, soil) =
      (course.post("Moss", lab), course.post("Pond", lab), course.post("Soil", lab))
    wolves = course.post("Wolves", essay)
    course.accept(ann, [moss, pond])
    course.accept(di, [moss])
    bo.hand_in(moss)
    course.mark(bo, moss, :returned)
    tab = course.open("marking")
    expect tab.is_visible("Nothing to mark")

    // Ann's third lab can't stand in for an essay, and Bo's returned lab doesn't count.
    for (student, id) in [
      (bo, pond),
      (ann, soil),
      (cy, pond),
      (cy, moss),
      (di, pond),
      (ann, wolves),
    ] {
      student.hand_in(id)
      wait(1m)
    }

    expect tab.is_visible("6 pieces waiting")
    expect tab.texts(css("section h2, li a, li .badge")) == [
      "Would complete a bundle",
      "Di: Pond",
      "Completes C",
      "Ann: Wolves",
      "Completes B",
      "Would complete a bundle along with their other work",
      "Cy: Pond",
      "Helps complete C",
      "Cy: Moss",
      "Helps complete C",
      "Other work",
      "Bo: Pond",
      "Ann: Soil",
    ]

    course.mark(cy, moss, :accepted)
    expect becomes_true(
      15s,
      () => tab.texts(css("li a"))
        == ["Cy: Pond", "Di: Pond", "Ann: Wolves", "Bo: Pond", "Ann: Soil"],
    )
  })
}

test "a piece that has been revised is listed once, as its newest version" {
  play(() => {
    course = published_course()
    (ann, pond) = (course.enroll("Ann"), course.post("Pond", lab))
    ann.hand_in(pond, "Frogs.")
    wait(1h)
    ann.hand_in(pond, "Toads.")
    wait(5m)
    expect course.open("marking").texts(css("li small"))
      == ["ann@example.com", "lab · version 2 · 5 minutes ago"]
  })
}

test "a piece is labeled late by its first version and its student's due date, and keeps its place" {
  play(() => {
    course = published_course()
    (ann, bo, cy) = (course.enroll("Ann"), course.enroll("Bo"), course.enroll("Cy"))
    pond = course.post("Pond", lab, due: at("03-01T12:00"))
    ann.hand_in(pond, "Frogs.")
    set_clock("03-05T12:00")
    for student in [copy bo, copy ann, copy cy] {
      student.hand_in(pond)
      wait(1m)
    }

    expect course.open("marking").texts(css("li a, li .badge"))
      == ["Bo: Pond", "Late", "Ann: Pond", "Cy: Pond", "Late"]
    course.extend(bo, pond, at("03-07T12:00"))
    course.extend(cy, pond, at("03-04T12:00"))
    expect course.open("marking").texts(css("li a, li .badge"))
      == ["Bo: Pond", "Ann: Pond", "Cy: Pond", "Late"]
  })
}
