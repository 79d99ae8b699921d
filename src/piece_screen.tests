import test_tabs { css }
import server/scenarios { anonymous, becomes_true, wait }
import ../share/grades { lab }
import ./classroom { published_course }
import ./hand_in_form { attach }
import ./main { play }

with scenarios, test_tabs

test "a student hands in a piece, reads its verdict, and revises it" {
  play(() => {
    course = published_course()
    (ann, pond) = (course.enroll("Ann"), course.post("Pond", lab))
    tab = ann.open("work/{pond}")
    tab.type("Your work", "I saw some frogs.")
    expect tab.is_visible("4 words")
    tab.click("Hand in version 1")
    expect tab.is_visible("Awaiting marking")

    course.mark(ann, pond, :returned, "Count them.")
    expect becomes_true(15s, () => tab.is_visible("Count them."))
      and tab.is_visible("Needs revision")
    tab.click("Revise")
    expect tab.value("Your work") == "I saw some frogs."
    tab.type("Your work", "I saw nine frogs.")
    tab.click("Hand in version 2")
    expect tab.texts(css(".paper")) == ["I saw nine frogs."]
    tab.click("Show changes")
    expect tab.has_text(css(".paper del"), "some") and tab.has_text(css(".paper ins"), "nine")
    tab.click("Version 1")
    expect tab.texts(css(".paper")) == ["I saw some frogs."]

    course.mark(ann, pond, :returned)
    course.mark(ann, pond, :accepted)
    expect becomes_true(15s, () => tab.is_visible("Accepted")) and not tab.is_visible("Revise")
    expect tab.texts(css(".verdict strong"))
      == ["Version 2 accepted", "Version 2 returned (since corrected)", "Version 1 returned"]
  })
}

test "a draft survives a reload, and is handed in once whatever the network does" {
  play(() => {
    course = published_course()
    (ann, pond) = (course.enroll("Ann"), course.post("Pond", lab))
    tab = ann.open("work/{pond}")
    tab.type("Your work", "Frogs.")
    wait(2s)
    tab.reload()
    tab.set_network(each(:lost_request(1), :lost_reply(1), :repeat(5s)))
    tab.click("Hand in version 1")
    wait(45s)
    expect ann.history(pond).versions.size == 1 and tab.texts(css(".paper")) == ["Frogs."]
  })
}

test "a revision that's put aside is there to finish later" {
  play(() => {
    course = published_course()
    (ann, pond) = (course.enroll("Ann"), course.post("Pond", lab))
    ann.hand_in(pond, "Frogs.")
    tab = ann.open("work/{pond}")
    tab.click("Revise")
    tab.type("Your work", "Frogs and")
    tab.click("Finish later")
    tab.reload()
    tab.click("Revise")
    expect tab.value("Your work") == "Frogs and"
  })
}

test "late work is taken and flagged, until the course closes" {
  play(() => {
    course = published_course()
    (ann, pond) = (course.enroll("Ann"), course.post("Pond", lab, due: Clock.now() - 1h))
    ann.hand_in(pond)
    tab = ann.open("work/{pond}")
    expect tab.is_visible("Late") and tab.is_visible("Revise")
    course.close_after_notice()
    expect becomes_true(15s, () => not tab.is_visible("Revise"))
  })
}

test "each version has its own file, which only its author and their instructor can fetch" {
  play(() => {
    course = published_course()
    (ann, bo, pond) = (course.enroll("Ann"), course.enroll("Bo"), course.post("Pond", lab))
    tab = ann.open("work/{pond}")
    for (number, name) in [(1, "frogs.txt"), (2, "toads.txt")] {
      attach(tab, name)
      tab.click("Hand in version {number}")
      expect becomes_true(15s, () => tab.texts(css(".attachment")) == [name])
      tab.click("Revise")
    }

    address = course.open("marking/{pond}/{ann.id}/1").attribute("frogs.txt", "href") else ""
    expect course.instructor.get(address).body == "All about frogs.txt"
    expect ann.client.get(address).body == "All about frogs.txt"
    expect bo.client.get(address).status() == 403 and anonymous().get(address).status() == 401
  })
}

test "revising after the due date isn't late, and changes are from the version just before" {
  play(() => {
    course = published_course()
    (ann, pond) = (course.enroll("Ann"), course.post("Pond", lab, due: Clock.now() + 1m))
    for count in ["some", "nine", "twelve"] {
      ann.hand_in(pond, "I saw {count} frogs.")
      expect not ann.open("work/{pond}").is_visible("Late")
      wait(2m)
    }

    tab = ann.open("work/{pond}")
    tab.click("Show changes")
    expect tab.has_text(css(".paper del"), "nine") and tab.has_text(css(".paper ins"), "twelve")
  })
}

test "a student can still find their draft after its assignment is deleted" {
  play(() => {
    course = published_course()
    (ann, pond) = (course.enroll("Ann"), course.post("Pond", lab))
    tab = ann.open("work/{pond}")
    tab.type("Your work", "A week of writing.")
    wait(2s)
    tab.close()
    course.delete(pond)

    next_day = ann.client.open_tab("/")
    next_day.click(css(".unsent-drafts a"))
    expect next_day.screen().contains("A week of writing.")
  })
}
