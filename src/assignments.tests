import test_tabs { css }
import server/scenarios
import ../share/grades { bundle_of, essay }
import ../share/scheme { scheme_of }
import ./classroom { published_course }
import ./main { play }

with scenarios

test "an instructor posts, changes and deletes assignments, which go by due date" with test_tabs {
  play(() => {
    tab = published_course().open("assignments")
    for (title, due) in [("Soil", ""), ("Pond", "2027-04-02T17:00"), ("Moss", "2027-03-09T17:00")] {
      tab.click("New lab")
      tab.type("Title", title)
      tab.type("Due (optional)", due)
      tab.click("Post")
    }

    expect tab.texts(css("li strong")) == ["Moss", "Pond", "Soil"]
    expect tab.texts(css("section .badge")) == ["Post 2 more to put every grade in reach"]

    tab.click("Edit Moss")
    tab.type("Counts as one", "essay")
    tab.click("Save")
    tab.click("Delete Pond")
    tab.click("Delete")
    expect tab.texts(css("section h2, li strong")) == ["labs", "Soil", "essays", "Moss"]
  })
}

test "every assignment is of a kind that its course has" {
  play(() => {
    course = published_course()
    expect course.post("Sonnet", 9) fails e
      and e.message == "This course doesn't have that kind of work."

    _ = course.post("Wolves", essay)
    var labs_only = scheme_of([bundle_of(:a, 3, 0)])
    labs_only.kinds.truncate(1)
    expect course.publish(labs_only) fails e and e.message.contains("“Wolves”")
  })
}
