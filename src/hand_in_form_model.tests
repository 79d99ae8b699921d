// A student uses their form at random, beside a plain model of which presses should go ahead.
import random
import test_tabs { BrowserTab, css }
import server/scenarios { move_clock, wait }
import ./classroom { Classroom, ecology, Learner, set_clock }
import ./hand_in_form { attach, hand_in, reminder_of, reminders }
import ./main { play }

with scenarios, test_tabs

type Exit = reload | link_and_back | close_tab | finish_later | finish_later_and_discard

type Step = write | attach | leave(Exit) | discard | press | extend | run_out

// Discarding a draft leaves any file in its field, with no draft until something's written.
type DraftFile = nothing | attached(Text) | left_in_field(Text) | lost(Text)

// The piece is overdue and has a version already, so its form opens by "Revise".
data Desk {
  course: Classroom,
  lab_id: Text,
  student: Learner,
  tab: BrowserTab,
  has_written: Bool = false,
  file: DraftFile = :nothing,
  was_stopped_for_file: Bool = false,
  is_free: Bool = false,
  has_risen: Bool = false,  // since the form opened, or a press was stopped for that
}

fn open_desk() -> Desk {
  (course, labs, _) = ecology(allowance: 20)
  student = course.enroll("Ann")
  student.hand_in(labs[0])
  set_clock("03-02T12:00")
  tab = student.open("work/{labs[0]}")
  tab.click("Revise")
  Desk { course, lab_id: labs[0], student, tab }
}

fn Desk.clear_draft(edit self) {
  @has_written = false
  @file = :nothing
}

fn Desk.leave(edit self, exit: Exit) {
  match exit {
    :reload => @tab.reload()
    :link_and_back => {
      @tab.click("Your grade")
      @tab.back()
    }
    :close_tab => {
      @tab.close()
      @tab = @student.open("work/{@lab_id}")
    }
    :finish_later | :finish_later_and_discard => @tab.click("Finish later")
  }

  wait(1s)
  if @file is :left_in_field(_) { @file = :nothing }
  if exit is :finish_later_and_discard and (@has_written or @file is not :nothing) {
    @tab.click("Discard")
    @clear_draft()
  }

  @tab.click("Revise")
  if @file is :attached(name) { @file = :lost(copy name) }
  @was_stopped_for_file = false
  @has_risen = false
}

fn Desk.press(edit self) {
  (count, had) = (@student.history(@lab_id).versions.size, @tokens())
  sent_file: Text? = if @file is :attached(name) | :left_in_field(name) { copy name } else { none }
  is_new = @has_written or sent_file is not none
  is_stopped = (@file is :lost(_) and not @was_stopped_for_file) or (@has_risen and is_new)
  hand_in(@tab, count + 1)
  versions = @student.history(@lab_id).versions
  if is_stopped or not is_new {
    expect versions.size == count and @tokens() == had
    if is_stopped {
      @was_stopped_for_file = true
      @has_risen = false
    }

    return
  }

  expect versions.size == count + 1 and versions[count].attachment_name == sent_file
  expect @tokens() == if @is_free { had } else { had - 1 }
  @clear_draft()
  @tab.click("Revise")
}

fn Desk.tokens(self) -> Int { @student.tokens_left() else panic("the course has tokens") }

fn Desk.run(edit self, step: Step, turn: Int) {
  match step {
    :write => {
      @tab.type("Your work", "Draft {turn}.")
      @has_written = true
      if @file is :left_in_field(name) { @file = :attached(copy name) }
    }
    :attach => {
      attach(@tab, "{turn}.txt")
      @file = :attached("{turn}.txt")
    }
    :leave(exit) => @leave(exit)
    :discard => if @tab.is_visible("Discard") {
      @tab.click("Discard")
      wait(1s)

      // The page asks first if the draft has changed since it came back.
      if @tab.is_visible("Discard them all") { @tab.click("Discard them all") }
      @has_written = false
      @file = if @file is :attached(name) { :left_in_field(copy name) } else { :nothing }
    }
    :press => @press()
    :extend => {
      @course.extend(@student, @lab_id, Clock.now() + 1h)
      wait(3s)
      @is_free = true
      @has_risen = false
    }
    :run_out => {
      move_clock(2h)
      wait(3s)
      if @is_free { @has_risen = true }
      @is_free = false
    }
  }

  wait(2s)
  expect reminders(@tab) == if @file is :lost(name) { [reminder_of(name)] } else { List<Text>() }
  expect @tab.is_visible(css(".stopped")) == (@file is :lost(_) and @was_stopped_for_file)
}

fn random_step(edit rng: random.Rng) -> Step {
  match rng.below(17) {
    0..=1 => :write
    2..=3 => :attach
    4..=6 => :leave(Exit.all[rng.below(Exit.all.size)])
    7 => :discard
    8..=9 => :extend
    10..=12 => :run_out
    else => :press
  }
}

test "a lost file or a rise in cost stops one press, and nothing else does" (seed: u64) {
  set_time_limit(5m)
  play(() => {
    var desk = open_desk(), rng = random.new(seed)
    for turn in 0..60 { desk.run(random_step(edit rng), turn) }
  })
}
