// What a version costs, and when its token comes back.
import tasks
import test_tabs { css }
import server/scenarios { becomes_true, move_clock, wait }
import ./classroom { at, Classroom, ecology, Learner, set_clock }
import ./hand_in_form { shown_cost }
import ./main { play }

with scenarios, test_tabs

test "a version is free up to and including its due date, and then costs a token" {
  play(() => {
    (course, labs, _) = ecology()
    (ann, bo) = (course.enroll("Ann"), course.enroll("Bo"))
    set_clock("03-01T11:00")
    ann.hand_in(labs[0], "Frogs.")
    replacing = ann.handing_in(labs[0], "Toads.")
    set_clock("03-01T12:00")
    ann.client.send(replacing)
    expect ann.history(labs[0]).versions[1].handed_in_at == at("03-01T12:00")
    expect ann.tokens_left() == 2
    set_clock("03-01T12:01")
    ann.hand_in(labs[0], "Newts.", cost: 1)
    set_clock("03-05T12:00")
    bo.hand_in(labs[0], cost: 1)
    expect ann.tokens_left() == 1 and bo.tokens_left() == 1
    expect course.open("marking").texts(css("li a, li .badge.warning"))
      == ["Ann: Lab 1", "Bo: Lab 1", "Late"]
  })
}

test "a form that still says free is refused, and then pays once though its reply is lost" {
  play(() => {
    (course, labs, _) = ecology()
    ann = course.enroll("Ann")
    set_clock("03-01T11:55")
    tab = ann.open("work/{labs[0]}")
    tab.type("Your work", "Frogs.")
    set_clock("03-01T12:05")
    expect shown_cost(tab) == "This version is free. You have 2 tokens left."
    tab.click("Hand in version 1")
    expect tab.has_text(css(".form-error"), "This version now costs a token")
    expect tab.value("Your work") == "Frogs." and ann.tokens_left() == 2
    expect shown_cost(tab)
      == "This version costs 1 token, since it's past your due date. You have 2 tokens left."

    tab.set_network(:lost_reply(1))
    tab.click("Hand in version 1")
    wait(45s)
    expect tab.texts(css(".paper")) == ["Frogs."] and ann.tokens_left() == 1
  })
}

test "a cost that rises on an open form stops one press, and one that falls stops none" {
  play(() => {
    (course, labs, _) = ecology()
    (ann, bo) = (course.enroll("Ann"), course.enroll("Bo"))
    early = ann.open("work/{labs[0]}")
    early.type("Your work", "Frogs.")
    set_clock("03-01T12:05")
    late = bo.open("work/{labs[0]}")
    late.type("Your work", "Toads.")
    course.extend(bo, labs[0], at("03-02T12:00"))
    wait(15s)
    expect shown_cost(early).contains("costs 1 token") and shown_cost(late).contains("is free")
    early.click("Hand in version 1")
    late.click("Hand in version 1")
    expect early.value("Your work") == "Frogs." and ann.tokens_left() == 2
    expect early.has_text(css(".form-error"), "This version now costs a token")
    expect late.texts(css(".paper")) == ["Toads."] and bo.tokens_left() == 2
    wait(1s)
    early.click("Hand in version 1")
    expect early.texts(css(".paper")) == ["Frogs."] and ann.tokens_left() == 1
  })
}

test "of two late pieces that are sent at once, a last token pays for just one" {
  set_time_limit(2m)
  play(() => {
    (course, labs, _) = ecology(allowance: 1)
    ann = course.enroll("Ann")
    set_clock("03-16T12:00")
    sending = labs[1..].map(id => ann.handing_in(id, "Frogs.", cost: 1))
    replies = simulate(only: [], () => tasks.map_index(2, i => ann.client.post_call(sending[i])))
    expect replies.map(reply => reply.status()).sorted() == [200, 400]
    expect ann.standing().kinds(:waiting).size == 1 and ann.tokens_left() == 0
  })
}

test "a token for lateness comes back when its version is on time, and one for a revision never does" {
  play(() => {
    (course, labs, _) = ecology(allowance: 3)
    (bo, cy) = (course.enroll("Bo"), course.enroll("Cy"))
    for day in ["03-03", "03-05"] {
      set_clock("{day}T12:00")
      bo.hand_in(labs[0], "Seen on {day}.", cost: 1)
    }

    cy.hand_in(labs[0], cost: 1)
    for text in ["Frogs.", "Toads."] {
      course.mark(bo, labs[0], :returned)
      bo.hand_in(labs[0], text, cost: 1)
    }

    course.mark(bo, labs[0], :returned)
    course.mark(bo, labs[0], :accepted)
    expect (bo.tokens_left(), cy.tokens_left()) == (0, 2)
    course.extend(bo, labs[0], at("03-04T12:00"))
    expect (bo.tokens_left(), cy.tokens_left()) == (1, 2)
    course.set_due(labs[0], each(none, some(at("03-06T12:00"))))
    course.extend(bo, labs[1], at("03-20T12:00"))
    expect (bo.tokens_left(), cy.tokens_left()) == (2, 3)
  })
}

test "a token that came back stays, even if the server's clock has been set back since" {
  play(() => {
    (course, labs, _) = ecology()
    ann = course.enroll("Ann")
    ann.hand_in(labs[0], "Frogs.")
    set_clock("03-21T12:00")
    ann.hand_in(labs[0], "Toads.", cost: 1)
    student: Learner? = each(none, some(copy ann))
    move_due(course, student, labs[0], at("03-25T12:00"))
    set_clock("03-01T12:00")
    expect move_due(course, student, labs[0], at("03-15T12:00")) fails e
      and e.message.contains("handed in on time")
    expect ann.tokens_left() == 2
  })
}

// With no student, this moves it for the whole class.
fn move_due(course: Classroom, student: Learner?, id: Str, due: Moment) {
  if student is some(one) { course.extend(one, id, due) } else { course.set_due(id, due) }
}
