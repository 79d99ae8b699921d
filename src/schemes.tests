import test_tabs { css }
import server/scenarios
import ../share/grades { bundle_of, essay, lab }
import ../share/scheme { Kind, renamed, scheme_of, usual_scheme }
import ./classroom { published_course, unpublished_course }
import ./main { play }

with scenarios

test "an instructor adapts the suggested grades, and publishes them" with test_tabs {
  play(() => {
    tab = unpublished_course().open("grades")
    tab.click("Remove grade D")
    tab.click("Remove grade C")
    tab.click("Add a kind of work")
    tab.type("Kind 3, singular", "quiz")
    tab.type("Kind 3, plural", "quizzes")
    tab.type("quizzes for A", "2")
    tab.click("Remove kind 1")
    tab.click("Add grade B+")
    tab.type("essays for B+", "2")
    tab.type("quizzes for B+", "1")
    tab.click("Publish grades")
    expect tab.texts(css(".bundle .seal")) == ["A", "B+", "B"]
    expect tab.texts(css(".bundle li"))
      == ["3 essays", "2 quizzes", "2 essays", "1 quiz", "2 essays"]
    expect tab.count(css(".pip")) == 10
  })
}

test "a mistake in the grades is explained, and what was typed stays" with test_tabs {
  play(() => {
    tab = published_course().open("grades")
    tab.click("Change grades")
    tab.type("labs for C", "100")
    tab.click("Publish grades")
    expect tab.is_visible("Enter 0 to 99.")
    tab.type("labs for C", "0")
    tab.click("Publish grades")
    expect tab.is_visible("Grade C has to take at least one piece of work.")
    expect tab.value("labs for C") == "0"
  })
}

test "a form that's out of date doesn't overwrite the grades" {
  play(() => {
    course = published_course()
    stale = Edit.of(Scheme {}, scheme_of([bundle_of(:a, 1, 1)]))
    expect course.instructor.send(Server.schemes.publish(course.id, stale)) fails e
      and e.code == "changed_elsewhere"
    expect course.instructor.send(Server.schemes.published(course.id)) == usual_scheme()
  })
}

test "easing a grade asks first, and then raises the grades that it reaches" with test_tabs {
  play(() => {
    course = published_course()
    ann = course.enroll("Ann")
    course.accept(ann, [course.post("Moss", lab)])
    tab = course.open("grades")
    tab.click("Change grades")
    tab.type("labs for C", "1")
    tab.click("Publish grades")
    expect tab.is_visible("Change the grades for good?")
    expect ann.open("progress").texts(css(".standing .seal"))[0] == "–"
    tab.click("Publish")
    expect ann.open("progress").texts(css(".standing .seal"))[0] == "C"
  })
}

test "once work is in, an A of 4 labs and 1 essay can't be renamed into 4 essays and 1 lab" {
  play(() => {
    (course, promised) = (published_course(), scheme_of([bundle_of(:a, 4, 1)]))
    swapped = renamed(renamed(promised, lab, "essay"), essay, "lab")
    course.publish(swapped)
    course.publish(promised)
    course.enroll("Ann").hand_in(course.post("Pond", lab))

    // A spare name would let them be swapped in three steps.
    for changed in [swapped, renamed(promised, lab, "spare")] {
      expect course.publish(changed) fails e
        and e.message == "Work has been handed in, so no kind of work can be renamed."
    }

    expect course.instructor.send(Server.schemes.published(course.id)) == promised
  })
}

test "once work is in, the form only lets a new kind be named" with test_tabs {
  play(() => {
    course = published_course()
    course.enroll("Ann").hand_in(course.post("Pond", lab))
    tab = course.open("grades")
    tab.click("Change grades")
    tab.click("Add a kind of work")
    expect tab.count(css(".kind-row input[readonly]")) == 4
    tab.type("Kind 3, singular", "quiz")
    tab.type("Kind 3, plural", "quizzes")
    tab.click("Add grade D")
    tab.type("quizzes for D", "2")
    tab.click("Publish grades")
    tab.click("Publish")
    expect tab.is_visible("2 quizzes")
  })
}

test "a second kind can't also be called a lab" {
  play(() => {
    course = published_course()
    course.enroll("Ann").hand_in(course.post("Pond", lab))
    for (singular, plural) in [("lab", "lab reports"), ("Labs ", "lab sets"), ("report", "lab")] {
      var scheme = usual_scheme()
      scheme.kinds.push(Kind { id: 3, singular, plural })
      expect course.publish(scheme) fails e
        and e.message == "Each kind of work can only be listed once."
    }
  })
}
