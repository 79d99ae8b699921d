import calls
import random
import tasks
import test_tabs
import server/scenarios { kill, start, TestClient, wait }
import ../share/grades { lab }
import ./account { joined }
import ./classroom { published_course }
import ./courses
import ./enrollment
import ./handing_in
import ./main { play }

with scenarios

// No course can have this, since codes have no zeros.
const wrong_code = "0000-0000"

type Answer = enrolled | closed | no_such_code | try_later

fn answer_to(client: TestClient, code: Str) -> Answer {
  _ = client.send(Server.enrollment.join(code)) catch e {
    if e.message.starts_with("No course has that code.") { return :no_such_code }
    if e.message.starts_with("That course has closed") { return :closed }
    expect e.message == "You've tried too many wrong codes. Try again later."
    return :try_later
  }

  :enrolled
}

test "after ten wrong codes in an hour, even a right one has to wait" with test_tabs {
  play(() => {
    (ecology, botany) = (published_course("Ida"), published_course("Jo"))
    (cy, di, pond) = (joined("Cy"), joined("Di"), ecology.post("Pond", lab))
    for _ in 0..9 { expect answer_to(cy, wrong_code) is :no_such_code }
    wait(5m)
    expect answer_to(cy, ecology.code()) is :enrolled
    wait(5m)
    expect answer_to(cy, wrong_code) is :no_such_code

    wait(20m)
    replies = [botany.code(), wrong_code].map(code => cy.post_call(Server.enrollment.join(code)))
    expect (replies[0].status(), replies[0].body) == (replies[1].status(), replies[1].body)
    tab = cy.open_tab("/")
    tab.type("Join code", botany.code())
    tab.click("Join course")
    expect tab.is_visible("You've tried too many wrong codes. Try again later.")
    expect cy.send(Server.courses.mine()).courses.map(it => it.id) == [ecology.id]
    cy.send(Server.handing_in.send(ecology.id, pond, calls.Seen.of(0), 0, "Frogs.", none))
    expect answer_to(di, botany.code()) is :enrolled

    wait(31m)
    tab.click("Join course")
    expect tab.address() == "/courses/{botany.id}/progress"
  })
}

test "of 50 wrong codes that are sent at once, ten are looked up" {
  set_time_limit(2m)
  play(() => {
    cy = joined("Cy")
    answers = simulate(only: [], () => tasks.map_index(50, i => answer_to(cy, "0000-{i}")))
    expect answers.count(it => it is :no_such_code) == 10
    expect answers.count(it => it is :try_later) == 40
  })
}

test "of two codes that race to be an account's tenth wrong one, only one is looked up" {
  play(() => {
    cy = joined("Cy")
    for _ in 0..9 { _ = answer_to(cy, wrong_code) }
    answers = simulate(only: [], () => tasks.map_index(2, _ => answer_to(cy, wrong_code)))
    expect answers.has(:no_such_code) and answers.has(:try_later)
  })
}

test "a wrong code counts for just an hour" {
  play(() => {
    cy = joined("Cy")
    for _ in 0..10 { expect answer_to(cy, wrong_code) is :no_such_code }
    wait(1h - 5s)
    expect answer_to(cy, wrong_code) is :try_later
    wait(10s)
    for _ in 0..10 { expect answer_to(cy, wrong_code) is :no_such_code }
  })
}

test "a restart clears the count of wrong codes" {
  play(() => {
    (course, di) = (published_course(), joined("Di"))
    for _ in 0..10 { expect answer_to(di, wrong_code) is :no_such_code }
    expect answer_to(di, course.code()) is :try_later
    kill()
    start([])
    expect answer_to(di, course.code()) is :enrolled
    expect di.send(Server.courses.mine()).courses.map(it => it.id) == [course.id]
  })
}

test "a code is looked up exactly when its account has had under ten wrong ones in the hour" (
  seed: u64,
) {
  set_time_limit(2m)
  play(() => {
    (open, closed) = (published_course("Ida"), published_course("Jo"))
    closed.close_at(Clock.now())
    (clients, open_code, closed_code) = ([joined("Cy"), joined("Di")], open.code(), closed.code())
    var rng = random.new(seed), minute = 0, wrong = List<(Int, Int)>()
    for _ in 0..120 {
      // No number of these makes exactly an hour.
      if rng.below(10) == 0 {
        wait(11m, jumps: 1)
        minute += 11
      }

      who = rng.below(2)
      (code, usual) = match rng.below(6) {
        0 => (copy open_code, Answer.enrolled)
        1 => (copy closed_code, Answer.closed)
        else => (Text(wrong_code), Answer.no_such_code)
      }

      recent = wrong.count(((whose, at)) => whose == who and minute - at < 60)
      expected: Answer = if recent < 10 { usual } else { :try_later }
      expect answer_to(clients[who], code) == expected
      if expected is :no_such_code { wrong.push((who, minute)) }
    }
  })
}
