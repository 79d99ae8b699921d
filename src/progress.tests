import test_tabs { css }
import server/scenarios
import ../share/grades { essay, lab }
import ./classroom { published_course }
import ./main { play }

with scenarios, test_tabs

test "a student's list of work has their own status for each assignment" {
  play(() => {
    course = published_course()
    (ann, bo) = (course.enroll("Ann"), course.enroll("Bo"))
    expect ann.open("work").is_visible("No assignments have been posted yet.")

    wolves = course.post("Wolves", essay)
    (moss, pond, soil) =
      (course.post("Moss", lab), course.post("Pond", lab), course.post("Soil", lab))
    course.accept(ann, [moss])
    course.accept(bo, [pond, soil])
    ann.hand_in(pond)
    ann.hand_in(wolves)
    course.mark(ann, wolves, :returned)
    tab = ann.open("work")
    expect tab.texts(css("li a")) == ["Moss", "Pond", "Soil", "Wolves"]
    expect tab.texts(css("li .badge"))
      == ["Accepted", "Awaiting marking", "Not started", "Needs revision"]
  })
}
