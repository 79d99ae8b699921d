// One student's standing and work, for their instructor.
import ../../src/progress
import ./course_layout { CourseLayout }
import ./extension_dialog { ExtensionButton }
import ./piece_lists { PieceLists }
import ./standing_summary { StandingSummary }

view StudentScreen(
  course_id: Text,
  student_id: Text,
) at "/courses/{course_id}/students/{student_id}" in CourseLayout {
  live standing = await Server.progress.standing(course_id, student_id)

  <title>{@standing.student}</title>
  <header>
    <hgroup>
      <h1>{@standing.student}</h1>
      <p class="address">{@standing.email}</p>
    </hgroup>
  </header>
  <StandingSummary standing={@standing}/>
  <PieceLists standing={@standing}>
    view title(piece) {
      if piece.status is :not_started {
        {piece.title}
      } else {
        <a href="/courses/{course_id}/marking/{piece.assignment_id}/{student_id}/{piece.newest_number}">
          {piece.title}
        </a>
      }
    }
    view actions(piece) {
      if piece.due is not none {
        <ExtensionButton course_id={course_id} student_id={student_id} piece={piece}/>
      }
    }
  </PieceLists>
}
