import test_tabs { css }
import server/scenarios { becomes_true, wait }
import ../share/grades { lab }
import ./classroom { published_course }
import ./main { play }

with scenarios, test_tabs

test "an instructor works through the marking list, and corrects a slip" {
  play(() => {
    course = published_course()
    (ann, bo, pond) = (course.enroll("Ann"), course.enroll("Bo"), course.post("Pond", lab))
    course.accept(bo, [course.post("Moss", lab)])
    ann.hand_in(pond, "Frogs.")
    bo.hand_in(pond, "Newts.")
    tab = course.open("marking")
    tab.click("Start marking")
    expect tab.texts(css("hgroup p, header .badge, .paper"))
      == ["Bo", "bo@example.com", "Completes C", "Newts."]
    tab.click("Accept")
    expect tab.texts(css("hgroup p")) == ["Bo · has earned C", "bo@example.com"]

    tab.click("Next piece")
    tab.click("Return for revision")
    expect tab.is_visible("Say what needs to change, so that they can revise it.")
    tab.type("Feedback", "Count them.")
    tab.click("Return for revision")
    expect ann.history(pond).status is :returned and tab.is_visible("That's everything marked")
    tab.click("Correct this verdict")
    tab.click("Accept")
    expect ann.history(pond).status is :accepted
  })
}

test "a revision that arrives during the reading isn't shown in its place, or marked" {
  play(() => {
    course = published_course()
    (ann, pond) = (course.enroll("Ann"), course.post("Pond", lab))
    ann.hand_in(pond, "Frogs.")
    tab = course.open("marking")
    tab.click("Ann: Pond")
    tab.type("Feedback", "Good frogs.")
    ann.hand_in(pond, "Toads.")
    expect becomes_true(15s, () => tab.is_visible("Read version 2"))
    expect tab.texts(css(".paper")) == ["Frogs."]

    tab.click("Accept")
    expect tab.is_visible("Version 1 accepted") and tab.is_visible("Good frogs.")
    expect ann.history(pond).status is :waiting
    expect ann.open("work/{pond}").has_text(css(".alert"), "An earlier version was accepted")
    tab.click("Read version 2")
    expect tab.texts(css(".paper")) == ["Toads."]
    expect tab.texts(css(".verdict strong")) == ["Version 1 accepted"]
    expect tab.is_visible("Verdict on version 2") and tab.value("Feedback") == ""
  })
}

test "a verdict that's slow or sent twice is saved once, on the version that was read" {
  play(() => {
    course = published_course()
    (ann, pond) = (course.enroll("Ann"), course.post("Pond", lab))
    ann.hand_in(pond, "Frogs.")
    tab = course.open("marking/{pond}/{ann.id}/1")
    tab.type("Feedback", "Count them.")
    tab.set_network(each(:late_request(5s), :lost_reply(1), :repeat(5s)))
    tab.click("Return for revision")
    ann.hand_in(pond, "Toads.")
    wait(45s)
    expect ann.verdict_counts(pond) == [1, 0]
  })
}

test "feedback that's half written is still there after a look at the earlier version" {
  play(() => {
    course = published_course()
    (ann, pond) = (course.enroll("Ann"), course.post("Pond", lab))
    for text in ["Frogs.", "Toads."] { ann.hand_in(pond, text) }
    tab = course.open("marking/{pond}/{ann.id}/2")
    tab.type("Feedback", "Better than")
    tab.click("Version 1")
    expect tab.value("Feedback") == ""
    tab.click("Version 2")
    expect tab.value("Feedback") == "Better than"

    tab.click("Accept")
    tab.click("Correct this verdict")
    expect tab.texts(css(".verdict p")) == ["Better than"] and tab.value("Feedback") == ""
  })
}
