// One student's standing and work, for their instructor.
import calls
import ../../share/tokens { max_tokens }
import ../../src/budgets
import ../../src/progress
import ./course_layout { CourseLayout }
import ./extension_dialog { ExtensionButton }
import ./marking_screen
import ./piece_lists { PieceLists }
import ./standing_summary { StandingSummary }
import ./token_summary { TokenSummary }

view StudentScreen(
  course_id: Text,
  student_id: Text,
) at "/courses/{course_id}/students/{student_id}" in CourseLayout {
  live standing = await Server.progress.standing(course_id, student_id)
  live budget = await Server.budgets.one(course_id, student_id)

  <title>{@standing.student}</title>
  <header>
    <hgroup>
      <h1>{@standing.student}</h1>
      <p class="address">{@standing.email}</p>
    </hgroup>
  </header>
  <StandingSummary standing={@standing}/>
  if @budget is some(budget) {
    <TokenSummary budget={budget} standing={@standing}>
      <GiftForm course_id={course_id} student_id={student_id} given={budget.extra}/>
    </TokenSummary>
  }
  <PieceLists standing={@standing}>
    view title(piece) {
      if piece.status is :not_started {
        {piece.title}
      } else {
        <a
          href={marking_screen.address(
            course_id, piece.assignment_id, student_id, piece.newest_number,
          )}
        >
          {piece.title}
        </a>
      }
    }
    view actions(piece) {
      if piece.due is not none {
        <ExtensionButton course_id={course_id} student_id={student_id} piece={piece}/>
      }
    }
  </PieceLists>
}

view GiftForm(course_id: Text, student_id: Text, given: Int) {
  live decision = calls.deciding_on(given)

  <form
    class="short-form"
    key={student_id}
    on.submit={
      await Server.budgets.give(course_id, student_id, @decision.seen, form)
      form.reset()
    }
  >
    <div>
      <label>
        "Tokens to give"
        <input name="count" inputmode="numeric" value="1" aria-label="Tokens to give"/>
        <small>"A student can be given {max_tokens} in all, and they can't be taken back."</small>
      </label>
    </div>
    <div><button>"Give tokens"</button></div>
  </form>
}
