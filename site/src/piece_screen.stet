// Where a student writes a piece, reads its verdicts and revises it.
import drafts
import icons { Icon }
import locale
import ../../src/budgets
import ../../src/courses
import ../../src/work { History, Version }
import ./course_layout { CourseLayout }
import ./hand_in_form { HandInForm }
import ./status_badge { StatusBadge }
import ./version_reader { Instructions, Verdicts, VersionReader }

view PieceScreen(
  course_id: Text,
  assignment_id: Text,
) at "/courses/{course_id}/work/{assignment_id}" in CourseLayout {
  live course = await Server.courses.one(course_id)
  live history = await Server.work.history(course_id, assignment_id, none)
  live budget = await Server.budgets.one(course_id, none)
  live details = @history.assignment.details
  live may_hand_in = not @course.is_closed and @history.status is not :accepted
  var is_revising = false
  live is_writing = @may_hand_in and (@is_revising or @history.status is :not_started)

  <title>{@details.title}</title>
  <header>
    <hgroup>
      <h1>{@details.title}</h1>
      <p>
        <StatusBadge status={@history.status}/>
        if @details.due is some(due) { " Due {locale.date_time(due)}" }
      </p>
    </hgroup>
    if @may_hand_in and not @is_writing {
      <button class.primary={@history.status is :returned} on.click={@is_revising = true}>
        <Icon name={icons.pencil}/>"Revise"
      </button>
    }
  </header>
  <div class="desk">
    <div class="stack">
      if @course.is_closed {
        <p class="alert">"This course has closed, so no more work can be handed in."</p>
      }
      if @history.status is :waiting and @history.versions.any(is_accepted) {
        <p class="alert">
          "An earlier version was accepted, but you'd handed in a newer one by then. This will count once that's accepted too."
        </p>
      }
      if @is_writing {
        <HandInForm
          key={assignment_id}
          course_id={course_id}
          assignment_id={assignment_id}
          newest={@history.versions.last()}
          budget={@budget}
          on.close={@is_revising = false}
        />
      } else {
        <HandedIn history={@history} key={@history.versions.size}/>
      }
    </div>
    <aside class="stack">
      for version in @history.versions.reversed() { <Verdicts version={version}/> }
      <Instructions details={@details}/>
    </aside>
  </div>
  <drafts.UnsavedDrafts/>
}

fn is_accepted(version: Version) -> Bool { version.verdicts.last()?.outcome is some(:accepted) }

view HandedIn(history: History) {
  var number: Int = history.versions.size

  if history.versions.first_where(it => it.number == @number) is some(version) {
    <VersionReader history={history} version={version} on.select={@number = value}/>
  }
}
