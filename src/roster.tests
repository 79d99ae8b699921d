import test_tabs { css }
import server/scenarios
import ../share/grades { bundle_of, essay, lab }
import ../share/scheme { scheme_of }
import ./classroom { at, ecology, published_course, set_clock }
import ./courses
import ./enrollment
import ./main { play }
import ./marking

with scenarios, test_tabs

test "the roster and its download have each student's grade" {
  play(() => {
    course = published_course()
    expect course.open("students").is_visible("Show the join code")
    (cy, ann, bo) = (course.enroll("Cy"), course.enroll("Ann"), course.enroll("Bo"))
    (moss, pond, wolves) =
      (course.post("Moss", lab), course.post("Pond", lab), course.post("Wolves", essay))
    course.accept(ann, [moss, pond, wolves])
    course.accept(bo, [wolves])
    cy.hand_in(moss, "Green.")
    cy.hand_in(moss, "Soft and green.")
    ann.aim_for(:a)
    bo.aim_for(:c)

    tab = course.open("students")
    expect tab.texts(css("tbody a")) == ["Ann", "Bo", "Cy"]
    expect tab.texts(css("tbody tr > :not(:first-child):not(:last-child)")) == [
      "B", "A", "1 lab and 1 essay", "3", "0", "–", "C", "2 labs", "1", "0", "–", "–", "", "0", "1",
    ]

    tab.click("Download grades")
    expect tab.downloads()[0].text().replace(`"`, "").lines()[1..]
      == ["Ann,ann@example.com,B", "Bo,bo@example.com,", "Cy,cy@example.com,"]

    tab.click("Cy")
    expect tab.texts(css("li .badge")) == ["Awaiting marking", "Not started", "Not started"]
    tab.click("Moss")
    expect tab.texts(css(".paper")) == ["Soft and green."]
  })
}

test "an A− has a minus sign on the roster, and a hyphen in the download" {
  play(() => {
    (course, labs, wolves) = ecology()
    course.publish(scheme_of([bundle_of(:a, 3, 1), bundle_of(:a_minus, 2, 1), bundle_of(:c, 1, 0)]))
    course.accept(course.enroll("Ann"), labs[..2] + [wolves])
    tab = course.open("students")
    expect tab.texts(css("tbody .seal.earned")) == ["A\u{2212}"]
    tab.click("Download grades")
    sheet = copy tab.downloads()[0]
    expect sheet.body.starts_with([0xef, 0xbb, 0xbf])
    expect sheet.text().replace(`"`, "").lines()[1..] == ["Ann,ann@example.com,A-"]
  })
}

test "a removed student is shut out, and gets their grade back if they're let in again" {
  play(() => {
    course = published_course()
    (ann, wolves) = (course.enroll("Ann"), course.post("Wolves", essay))
    course.accept(ann, [course.post("Moss", lab), course.post("Pond", lab)])
    ann.aim_for(:b)
    ann.hand_in(wolves)
    revising = ann.handing_in(wolves, "More wolves.")
    tab = course.open("students")
    tab.click("Remove Ann")
    tab.click("Remove student")
    tab.click("Download grades")
    expect tab.is_visible("0 enrolled") and not tab.downloads()[0].text().contains("Ann")
    expect course.instructor.send(Server.marking.list(course.id)).is_empty()
    expect ann.client.send(Server.courses.mine()).courses.is_empty()
    expect ann.open("progress").is_visible("You aren't in that course.")
    expect ann.client.send(revising) fails e and e.kind is :not_found
    joining = Server.enrollment.join(course.code())
    expect ann.client.send(joining) fails e and e.message.starts_with("You were removed")

    tab.click("Let Ann back in")
    _ = ann.client.send(joining)
    expect ann.open("progress").texts(css(".standing .seal")) == ["C", "B"]
  })
}

test "the roster has tokens left and flags a target that's out of reach, and its download doesn't" {
  play(() => {
    (course, labs, _) = ecology()
    (ann, cy, _) = (course.enroll("Ann"), course.enroll("Cy"), course.enroll("Ed"))
    ann.aim_for(:b)
    cy.aim_for(:a)
    set_clock("03-16T12:00")
    ann.hand_in(labs[0], cost: 1)
    tab = course.open("students")
    expect tab.texts(css("tbody tr > :nth-child(7)")) == ["1", "2", "2"]
    expect tab.texts(css("tbody a, tbody .badge")) == ["Ann", "Cy", "Out of reach", "Ed"]
    tab.click("Download grades")
    expect tab.downloads()[0].text().replace(`"`, "").lines()[1] == "Ann,ann@example.com,"

    course.extend(cy, labs[2], at("03-20T12:00"))
    tab.reload()
    expect tab.texts(css("tbody a, tbody .badge")) == ["Ann", "Cy", "Ed"]
    course.set_allowance(none)
    tab.reload()
    expect not tab.screen().contains("Tokens")
  })
}
