// Every assignment in a course, and where the student's own piece for it stands.
import ../../src/progress
import ./course_layout { CourseLayout }
import ./piece_lists { PieceLists }

view WorkScreen(course_id: Text) at "/courses/{course_id}/work" in CourseLayout {
  live standing = await Server.progress.standing(course_id, none)

  <title>"Assignments"</title>
  <header><h1>"Assignments"</h1></header>
  <PieceLists standing={@standing}>
    view title(piece) {
      <a href="/courses/{course_id}/work/{piece.assignment_id}">{piece.title}</a>
    }
  </PieceLists>
}
