// The example in README.md, step by step.
import test_tabs { css, open_tab }
import server/scenarios
import ./account { join_by_form, sign_in_by_form }
import ./main { play }

test "a new server gets to a student's first grade" with scenarios, test_tabs {
  play(() => {
    instructor = open_tab("/")
    sign_in_by_form(instructor, "admin", "a-password")
    instructor.click("New course")
    instructor.type("Title", "Ecology")
    instructor.click("Create course")
    instructor.type("labs for D", "1")
    instructor.type("essays for D", "0")
    for control in ["Publish grades", "Assignments", "New lab"] { instructor.click(control) }
    instructor.type("Title", "Pond survey")
    for control in ["Post", "Settings"] { instructor.click(control) }

    ann = open_tab("/", browser: "private")
    join_by_form(ann, "Ann")
    ann.type("Join code", instructor.texts(css(".join-code"))[0])
    for control in ["Join course", "Aim for D"] { ann.click(control) }
    expect ann.texts(css(".needed .headline")) == ["1 lab"]
    for control in ["Assignments", "Pond survey"] { ann.click(control) }
    ann.type("Your work", "I counted nine frogs.")
    ann.click("Hand in version 1")

    instructor.click("Marking")
    expect instructor.texts(css("li a, li .badge")) == ["Ann: Pond survey", "Completes D"]
    for control in ["Start marking", "Accept"] { instructor.click(control) }
    ann.click("Your grade")
    expect ann.texts(css(".standing .seal.earned")) == ["D"]
  })
}
