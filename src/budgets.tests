import test_tabs { BrowserTab, css }
import server/scenarios { wait }
import ./classroom { at, ecology, set_clock }
import ./main { play }

with scenarios, test_tabs

fn shown_tokens(tab: BrowserTab) -> List<Text> {
  tab.texts(css(".tokens h2, .tokens h3, .tokens li strong, .tokens li span"))
}

test "a revision that can't be paid for is kept, and is taken once the instructor gives a token" {
  play(() => {
    (course, _, wolves) = ecology()
    (ann, bo) = (course.enroll("Ann"), course.enroll("Bo"))
    for (number, cost, left) in [(1, 0, 2), (2, 0, 2), (3, 1, 1), (4, 1, 0)] {
      ann.hand_in(wolves, "Draft {number}", cost: cost)
      course.mark(ann, wolves, :returned)
      expect ann.tokens_left() == left
    }

    tab = ann.open("work/{wolves}")
    tab.click("Revise")
    tab.type("Your work", "Draft 5")
    expect tab.has_text(css(".cost"), "costs 1 token")
      and tab.has_text(css(".cost"), "0 tokens left")
    tab.click("Hand in version 5")
    expect tab.has_text(css(".form-error"), "you have none left")
    wait(2s)
    tab.reload()
    tab.click("Revise")
    expect tab.value("Your work") == "Draft 5"

    standing = course.open("students/{ann.id}")
    standing.click("Give tokens")
    expect shown_tokens(standing)[0] == "1 token left"
    tab.click("Hand in version 5")
    course.mark(ann, wolves, :accepted)
    expect ann.tokens_left() == 0 and bo.tokens_left() == 2
    expect ann.open("progress").texts(css(".bundle li"))[1] == "1 of 1 essay"
  })
}

test "a student and their instructor see what each token was spent on, until it comes back" {
  play(() => {
    (course, labs, wolves) = ecology(allowance: 3)
    (bo, cy) = (course.enroll("Bo"), course.enroll("Cy"))
    set_clock("03-05T12:00")
    bo.hand_in(labs[0], cost: 1)
    for number in 1..=3 {
      bo.hand_in(wolves, "Draft {number}", cost: 1)
      course.mark(bo, wolves, :returned)
    }

    tab = if each(true, false) { bo.open("progress") } else { course.open("students/{bo.id}") }
    revision: List<Text> = ["Wolves, version 3", "1 token for a revision"]
    expect shown_tokens(tab)
      == ["1 token left", "Spent", "Lab 1, version 1", "1 token for lateness"] + revision
    set_clock("03-06T12:00")
    course.extend(bo, labs[0], at("03-07T12:00"))
    tab.reload()
    expect shown_tokens(tab) == ["2 tokens left", "Spent"] + revision
    expect not bo.open("work/{labs[0]}").is_visible("Late")
    expect shown_tokens(cy.open("progress")) == ["3 tokens left"]
  })
}

test "only the instructor gives extra tokens, once for each press and up to 20 in all" {
  play(() => {
    (course, _, _) = ecology(allowance: 20)
    (cy, ida) = (course.enroll("Cy"), copy course.instructor)
    expect cy.client.send(cy.giving_tokens(1)) fails e and e.kind is :forbidden
    giving = cy.giving_tokens(15)
    ida.send(giving)
    expect ida.send(giving) fails e and e.message.starts_with("They've been given tokens since")

    tab = course.open("students/{cy.id}")
    expect tab.has_text(css("form label"), "Tokens to give")
    for (typed, reason) in [
      ("6", "they've had 15"), ("0", "Enter 1 to 20"), ("-1", "Enter 1 to 20"),
    ] {
      tab.type("Tokens to give", typed)
      tab.click("Give tokens")
      expect tab.has_text(css(".field-error"), reason)
    }

    tab.type("Tokens to give", "5")
    tab.click("Give tokens")
    expect cy.tokens_left() == 40
    course.set_allowance(none)
    expect ida.send(cy.giving_tokens(1)) fails e and e.message == "This course's tokens are off."
  })
}

test "a raise reaches everyone, and a student who is let back in has their tokens and extensions" {
  play(() => {
    (course, labs, _) = ecology()
    (ann, bo) = (course.enroll("Ann"), course.enroll("Bo"))
    set_clock("03-02T12:00")
    bo.hand_in(labs[0], cost: 1)
    course.instructor.send(bo.giving_tokens(4))
    course.extend(bo, labs[2], at("04-05T12:00"))
    course.remove(bo)
    course.set_allowance(3)
    course.let_back_in(bo)
    expect [ann, bo, course.enroll("Ed")].map(it => it.tokens_left()) == [3, 6, 3]
    expect bo.history(labs[2]).assignment.details.due == at("04-05T12:00")
  })
}

test "with tokens off, late work and revisions are free, and students see nothing of tokens" {
  play(() => {
    (course, labs, _) = ecology(allowance: none)
    ann = course.enroll("Ann")
    ann.aim_for(:a)
    set_clock("03-20T12:00")
    for number in 1..=6 {
      ann.hand_in(labs[0], "Draft {number}")
      course.mark(ann, labs[0], :returned)
    }

    for section in ["progress", "work", "work/{labs[0]}", "work/{labs[1]}"] {
      expect not ann.open(section).screen().lower_ascii().contains("token")
    }
  })
}
