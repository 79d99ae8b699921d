// When a press on a student's form is stopped, so that nothing goes by surprise.
import json
import test_tabs { BrowserTab, css }
import server/scenarios { wait }
import ./classroom { at, ecology, Learner, set_clock }
import ./main { play }

with scenarios, test_tabs

pub fn attach(tab: BrowserTab, name: Str) {
  tab.add_file(name, "text/plain", "All about {name}")
  tab.type("Attach a file", name)
}

pub fn shown_cost(tab: BrowserTab) -> Text { tab.texts(css(".cost")).join("") }

pub fn reminders(tab: BrowserTab) -> List<Text> { tab.texts(css(".lost-file")) }

pub fn reminder_of(name: Str) -> Text {
  "Your draft had {name}, which wasn't kept. Attach it again."
}

// The name of each version's file.
fn files(student: Learner, assignment_id: Str) -> List<Text?> {
  student.history(assignment_id).versions.map(it => it.attachment_name)
}

// A press that follows another too closely is taken for the rest of a double click.
pub fn hand_in(tab: BrowserTab, number: Int) {
  tab.click("Hand in version {number}")
  wait(1s)
}

test "a draft that has lost its file asks for it, and its first press is stopped for free" {
  play(() => {
    (course, labs, _) = ecology(allowance: each(some(2), none))
    ann = course.enroll("Ann")
    had = ann.tokens_left()
    set_clock("03-02T12:00")
    tab = ann.open("work/{labs[0]}")
    tab.type("Your work", "See attached.")
    attach(tab, "lab.txt")
    wait(2s)
    expect reminders(tab) == []
    tab.reload()
    expect tab.value("Your work") == "See attached." and reminders(tab) == [reminder_of("lab.txt")]
    if each(true, false) {
      tab.click("Hand in version 1")
    } else {
      tab.double_click("Hand in version 1")
    }

    wait(1s)
    expect tab.has_text(css(".stopped"), "lab.txt isn't attached")
    expect tab.value("Your work") == "See attached."
    expect files(ann, labs[0]) == [] and ann.tokens_left() == had

    attach(tab, "lab.txt")
    expect reminders(tab) == [] and not tab.is_visible(css(".stopped"))
    hand_in(tab, 1)
    expect files(ann, labs[0]) == [some("lab.txt")] and ann.tokens_left() == had.map(it => it - 1)
  })
}

test "after Finish later, a second press goes ahead with no file, and a draft that had none isn't stopped" {
  play(() => {
    (course, labs, _) = ecology()
    (bo, had_file) = (course.enroll("Bo"), each(true, false))
    bo.hand_in(labs[1], "Frogs.")
    course.mark(bo, labs[1], :returned)
    tab = bo.open("work/{labs[1]}")
    tab.click("Revise")
    tab.type("Your work", "Toads.\n\nAnd newts. ")
    if had_file { attach(tab, "map.png") }
    tab.click("Finish later")
    tab.click("Revise")
    expect reminders(tab) == if had_file { [reminder_of("map.png")] } else { List<Text>() }
    if had_file {
      hand_in(tab, 2)
      expect files(bo, labs[1]) == [none]
    }

    hand_in(tab, 2)
    expect files(bo, labs[1]) == [none, none] and bo.tokens_left() == 2
    expect bo.history(labs[1]).versions[1].text == "Toads.\n\nAnd newts. "
    tab.click("Revise")
    expect reminders(tab) == []
  })
}

test "a draft that was only a file is stopped for that, and is then refused as empty" {
  play(() => {
    (course, labs, _) = ecology()
    bo = course.enroll("Bo")
    set_clock("03-02T12:00")
    tab = bo.open("work/{labs[0]}")
    attach(tab, "lab.txt")
    wait(2s)
    tab.reload()
    expect reminders(tab) == [reminder_of("lab.txt")]
    hand_in(tab, 1)
    expect tab.has_text(css(".stopped"), "lab.txt isn't attached")
    expect not tab.is_visible(css(".form-error"))
    hand_in(tab, 1)
    expect tab.has_text(css(".form-error"), "There's nothing to hand in yet.")
    expect files(bo, labs[0]) == [] and bo.tokens_left() == 2
  })
}

// One change to a draft that's just a text, as it's stored.
fn stored_change(from: Str, to: Str) -> Text {
  shape =
    `{"kind":"text","isOptional":false,"names":[],"parts":[],"rowKey":null,"hasPassword":false}`
  json.fill(`[[[],?,[0,?,?,null,false,[]],[0,?,?,null,false,[]]]]`, shape, from, from, to, to)
}

// This is how a draft was stored before file names were kept. A revision begins with a `preset`.
fn store_old_draft(tab: BrowserTab, assignment_id: Str, preset: Str, text: Str) {
  presets: Text = if preset == "" { "[]" } else { stored_change("", preset) }
  members = [
    `"id":"old"`,
    `"place":` + json.quote("{tab.address()}#your work"),
    `"path":` + json.quote(tab.address()),
    `"key":` + json.quote("{assignment_id}{presets}"),
    `"presets":` + presets,
    `"changes":` + stored_change(preset, text),
    `"fields":` + json.fill(`{"":[{"label":"Your work","text":?}]}`, text),
    `"changedAt":` + "{Clock.now().ms()}",
  ]

  tab.store(:unsent, "stet-draft/old", "\{{members.join(",")}\}")
}

test "a draft that an earlier release kept is back in its box, and is kept from then on" {
  play(() => {
    (course, labs, _) = ecology()
    (ann, number) = (course.enroll("Ann"), each(1, 2))
    if number == 2 { ann.hand_in(labs[0], "Frogs.") }
    tab = ann.open("work/{labs[0]}")
    store_old_draft(tab, labs[0], if number == 2 { "Frogs." } else { "" }, "A week\nof writing.")
    for _ in 0..2 {
      tab.reload()
      wait(2s)
      if number == 2 { tab.click("Revise") }
      wait(2s)
      expect tab.value("Your work") == "A week\nof writing." and reminders(tab) == []
    }

    hand_in(tab, number)
    expect ann.history(labs[0]).versions[number - 1].text == "A week\nof writing."
    expect not tab.is_visible("Discard")
  })
}

test "a draft whose reply is lost isn't asked for its file again, once it's known to be handed in" {
  play(() => {
    (course, labs, _) = ecology()
    ann = course.enroll("Ann")
    tab = ann.open("work/{labs[0]}")
    tab.type("Your work", "See attached.")
    attach(tab, "lab.txt")
    tab.set_network(:lost_reply(1))
    hand_in(tab, 1)
    tab.reload()
    wait(45s)
    tab.click("Revise")
    expect files(ann, labs[0]) == [some("lab.txt")] and reminders(tab) == []
    expect not tab.is_visible("Discard")
  })
}

test "a draft that's continued in another tab asks for its file, or takes on the one that's there" {
  play(() => {
    (course, labs, _) = ecology()
    (ann, had_file, finds_file) = (course.enroll("Ann"), each(true, false), each(true, false))
    first = ann.open("work/{labs[0]}")
    first.type("Your work", "See attached.")
    if had_file { attach(first, "lab.txt") }
    wait(2s)
    second = ann.open("work/{labs[0]}")
    if finds_file { attach(second, "map.png") }
    wait(2s)
    expect reminders(second) == []
    second.click("Continue here")
    wait(2s)
    expect reminders(second) == [reminder_of("lab.txt")].filter(_ => had_file)
    second.reload()
    lost: Text? = if had_file { "lab.txt" } else if finds_file { "map.png" } else { none }
    expect second.value("Your work") == "See attached."
    expect reminders(second).first() == lost.map(it => reminder_of(it))
  })
}

test "a cost that falls and then rises stops one press, each time" {
  play(() => {
    (course, labs, _) = ecology()
    bo = course.enroll("Bo")
    set_clock("03-02T12:00")
    tab = bo.open("work/{labs[0]}")
    tab.type("Your work", "Frogs.")
    for hour in 12..=each(12, 13) {
      expect shown_cost(tab).contains("costs 1 token")
      course.extend(bo, labs[0], at("03-02T{hour}:10"))
      wait(15s)
      expect shown_cost(tab).contains("is free")
      set_clock("03-02T{hour}:15")
      wait(15s)
      hand_in(tab, 1)
      expect files(bo, labs[0]) == [] and bo.tokens_left() == 2
      expect tab.value("Your work") == "Frogs."
    }

    hand_in(tab, 1)
    expect files(bo, labs[0]) == [none] and bo.tokens_left() == 1
  })
}

test "a double click after a rise in cost is one press, which is stopped" {
  play(() => {
    (course, labs, _) = ecology()
    bo = course.enroll("Bo")
    tab = bo.open("work/{labs[0]}")
    tab.type("Your work", "Frogs.")
    expect shown_cost(tab).contains("is free")
    set_clock("03-01T12:15")
    wait(15s)
    expect shown_cost(tab).contains("costs 1 token")
    tab.double_click("Hand in version 1")
    wait(2s)
    expect tab.has_text(css(".form-error"), "This version now costs a token")
    expect files(bo, labs[0]) == [] and bo.tokens_left() == 2
    hand_in(tab, 1)
    expect files(bo, labs[0]) == [none] and bo.tokens_left() == 1
  })
}

test "a form that Back shows as free stops a press, if it then turns out to cost a token" {
  play(() => {
    (course, labs, _) = ecology()
    bo = course.enroll("Bo")
    set_clock("03-01T11:59")
    tab = bo.open("work/{labs[0]}")
    tab.type("Your work", "Frogs.")
    tab.click("Your account")
    wait(2m)
    tab.set_network(:late_reply(1500ms), only: "/_calls/budgets/one")
    tab.back()
    expect shown_cost(tab).contains("is free")
    wait(15s)
    expect shown_cost(tab).contains("costs 1 token")
    hand_in(tab, 1)
    expect files(bo, labs[0]) == [] and bo.tokens_left() == 2
    hand_in(tab, 1)
    expect files(bo, labs[0]) == [none] and bo.tokens_left() == 1
  })
}

test "a lost file and a cost that has risen stop just one press, which tells of both" {
  play(() => {
    (course, labs, _) = ecology()
    bo = course.enroll("Bo")
    tab = bo.open("work/{labs[0]}")
    tab.type("Your work", "See attached.")
    attach(tab, "lab.txt")
    wait(2s)
    tab.reload()
    set_clock("03-01T12:05")
    wait(15s)
    hand_in(tab, 1)
    expect tab.has_text(css(".stopped"), "lab.txt isn't attached")
    expect tab.has_text(css(".stopped"), "now costs a token") and bo.tokens_left() == 2
    hand_in(tab, 1)
    expect files(bo, labs[0]) == [none] and bo.tokens_left() == 1
  })
}
