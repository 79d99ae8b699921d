import test_tabs { css }
import server/scenarios
import ../share/grades { essay, lab }
import ./classroom { published_course }
import ./main { play }

with scenarios, test_tabs

test "the roster and its download have each student's grade" {
  play(() => {
    course = published_course()
    expect course.open("students").is_visible("Show the join code")
    (cy, ann, bo) = (course.enroll("Cy"), course.enroll("Ann"), course.enroll("Bo"))
    (moss, pond, wolves) =
      (course.post("Moss", lab), course.post("Pond", lab), course.post("Wolves", essay))
    course.accept(ann, [moss, pond, wolves])
    course.accept(bo, [wolves])
    cy.hand_in(moss, "Green.")
    cy.hand_in(moss, "Soft and green.")
    ann.aim_for(:a)
    bo.aim_for(:c)

    tab = course.open("students")
    expect tab.texts(css("tbody a")) == ["Ann", "Bo", "Cy"]
    expect tab.texts(css("tbody tr > :not(:first-child)")) == [
      "B", "A", "1 lab and 1 essay", "3", "0", "–", "C", "2 labs", "1", "0", "–", "–", "", "0", "1",
    ]

    tab.click("Download grades")
    expect tab.downloads()[0].text().replace(`"`, "").lines()[1..]
      == ["Ann,ann@example.com,B", "Bo,bo@example.com,", "Cy,cy@example.com,"]

    tab.click("Cy")
    expect tab.texts(css("li .badge")) == ["Awaiting marking", "Not started", "Not started"]
    tab.click("Moss")
    expect tab.texts(css(".paper")) == ["Soft and green."]
  })
}
