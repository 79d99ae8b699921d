// An instructor uses an assignment's waiting page at random, while the work on it comes and goes.
// After each step, the page has to be what a plain list says. And whenever they reach its foot,
// every line of every piece on it has to have passed through their window.
import random
import test_tabs { BrowserTab, css }
import server/scenarios { wait }
import ./classroom { Classroom, ecology, hand_in_by_turns, Learner, padding }
import ./main { play }
import ./marking
import ./waiting_page { five_students, follow_link }
import ./waiting_page_place { browse_elsewhere, visible_bottom, visible_top }

with scenarios, test_tabs

type Who = Int where 0 <= it < 5

// What can happen to the work, whether the instructor is on the page or not.
type Change = hand_in(Who) | hand_in_essay(Who) | return_piece(Who) | remove_or_restore(Who)

type Exit = mark_alone | return_alone | mark_alone_and_reload | another_site | second_visit

type Step = change(Change) | leave(Exit, List<Change>) | read_on | show_new_work | reload

data Piece { student: Text, number: Int }

// `read_to` is how many pixels of its text have been in the window, with no gap from its start.
data Card { piece: Piece, is_new: Bool, read_to: F64 = 0.0 }

data Session {
  course: Classroom,
  lab_id: Text,
  essay_id: Text,
  students: List<Learner>,
  tab: BrowserTab,
  removed: List<Who> = [],
  cards: List<Card> = [],  // what the page should have
}

fn begin_session(width: Int) -> Session {
  (course, labs, essay_id) = ecology(allowance: none)
  students = five_students(course)

  // With a lab accepted, handing in the essay moves a student up the marking list.
  for student in students { course.accept(student, [copy labs[0]]) }
  hand_in_by_turns(students[..4], labs[1])
  tab = follow_link(course, 4)
  tab.resize(width, 800)
  wait(1s)
  var session = Session { course, lab_id: labs[1], essay_id, students, tab }
  session.start_afresh()
  session.look()
  session
}

fn Session.waiting(self) -> List<Piece> {
  @course.instructor.send(Server.marking.list(@course.id))
    .filter(it => it.assignment_id == @lab_id)
    .map(it => Piece { student: it.student, number: it.number })
}

fn Session.unshown(self) -> List<Piece> {
  @waiting().filter(piece => not @cards.any(it => it.piece == piece))
}

fn Session.start_afresh(edit self) {
  @cards = @waiting().map(piece => Card { piece, is_new: false })
}

fn Session.make(edit self, change: Change) {
  match change {
    :remove_or_restore(who) => {
      removes = not @removed.has(who)
      @course.set_removed(@students[who], removes)
      if removes { @removed.push(who) } else { @removed.retain(it => it != who) }
    }
    :hand_in(who) | :hand_in_essay(who) | :return_piece(who) if @removed.has(who) => {}
    :hand_in(who) => {
      versions = @students[who].history(@lab_id).versions.size
      @students[who].hand_in(@lab_id, padding(301 + versions))
    }
    :hand_in_essay(who) => if @students[who].history(@essay_id).status is :not_started {
      @students[who].hand_in(@essay_id)
    }
    :return_piece(who) => if @students[who].history(@lab_id).status is :waiting {
      @course.mark(@students[who], @lab_id, :returned)
    }
  }

  wait(3s)
}

fn Session.leave(edit self, exit: Exit, meanwhile: [Change]) {
  match exit {
    :mark_alone | :return_alone | :mark_alone_and_reload => @mark_alone(exit is :return_alone)
    :another_site => browse_elsewhere(@tab, 1)
    :second_visit => @tab.click("Assignments")
  }

  for change in meanwhile { @make(change) }
  if exit is :mark_alone_and_reload { @tab.reload() }
  if exit is :second_visit and not @waiting().is_empty() {
    @tab.click(css("a[href*='{@lab_id}']"))
    @tab.back()
  }

  @tab.back()
}

// If no piece's link is in the window, this leaves by another.
fn Session.mark_alone(self, returns_it: Bool) {
  links = @cards.map(it => "Mark alone: {it.piece.student}")
  link = links.last_where(it => visible_top < @tab.bounding_box(it).y < visible_bottom)
    else return @tab.click("Marking")
  @tab.click(link)
  if returns_it {
    @tab.type("Feedback", "Count them.")
    @tab.click("Return for revision")
  }
}

fn Session.look(edit self) {
  if @cards.is_empty() { return }
  for i, text in @tab.bounding_boxes(css(".writing")) {
    edit read_to = @cards[i].read_to
    if visible_top - text.y <= read_to { read_to = max(read_to, visible_bottom - text.y) }
  }
}

fn Session.read_on(edit self) {
  @tab.scroll_by(css("nav"), 0.0, 600.0)
  wait(100ms)
  @look()
}

fn Session.read_to_foot(edit self) {
  if @cards.is_empty() { return }
  while @tab.bounding_box(css("textarea")).y > visible_bottom { @read_on() }
  for i, text in @tab.bounding_boxes(css(".writing")) { expect @cards[i].read_to >= text.height }
}

fn Session.run(edit self, step: Step) {
  match step {
    :change(change) => @make(change)
    :leave(exit, meanwhile) => @leave(exit, meanwhile)
    :read_on => @read_on()
    :show_new_work => if not @unshown().is_empty() {
      @read_to_foot()
      @tab.click("Show the new work")
      @cards += @unshown().map(piece => Card { piece, is_new: true })
    }
    :reload => {
      @tab.reload()
      @start_afresh()
    }
  }

  wait(3s)
  waiting = @waiting()
  @cards.retain(it => waiting.has(it.piece))
  @check_page()
  @look()
}

fn Session.check_page(self) {
  names = @tab.texts(css("article h2"))
  details = @tab.texts(css("article small:last-child"))
  shown = List.filled_by(names.size, i => {
    number = details[i].words().list()[1].to_int() else panic("it begins with the version")
    (Piece { student: names[i], number }, details[i].ends_with("New"))
  })

  expect shown == @cards.map(it => (it.piece, it.is_new))
  announced = @tab.texts(css("main > .alert")).map(it => it.cut(' ').0.to_int())
  expect announced == [some(Int(@unshown().size))].filter(it => it != 0)
}

// It takes what's on the page, and leaves the rest waiting.
fn Session.accept_all(edit self) {
  if @cards.is_empty() { return }
  @read_to_foot()
  unshown = @unshown()
  @tab.click("Accept all")
  expect @waiting() == unshown
}

// Only two are ever removed, so that they're soon let back in.
fn random_change(edit rng: random.Rng) -> Change {
  who = rng.below(5)
  match rng.below(8) {
    0..=2 => :hand_in(who)
    3..=4 => :hand_in_essay(who)
    5 => :return_piece(who)
    else => :remove_or_restore(who % 2)
  }
}

fn random_step(edit rng: random.Rng) -> Step {
  match rng.below(14) {
    0..=2 => :change(random_change(edit rng))
    3..=6 => {
      exit = Exit.all[rng.below(Exit.all.size)]
      :leave(exit, List.filled_by(rng.below(3), _ => random_change(edit rng)))
    }
    7..=8 => :show_new_work
    9..=12 => :read_on
    else => :reload
  }
}

// Each run takes several seconds in Chromium.
type Seed = u64 where it < 16

test "whatever happens meanwhile, reading the page through passes all that it accepts" (
  seed: Seed,
) {
  set_time_limit(5m)
  play(() => {
    var rng = random.new(seed)
    var session = begin_session([1280, 390][rng.below(2)])
    for _ in 0..30 { session.run(random_step(edit rng)) }
    session.accept_all()
  })
}
