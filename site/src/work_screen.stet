// Every assignment in a course, and where the student's own piece for it stands.
import locale
import ../../src/progress
import ./bundle_card { KindHeading }
import ./course_layout { CourseLayout }
import ./status_badge { StatusBadge }

view WorkScreen(course_id: Text) at "/courses/{course_id}/work" in CourseLayout {
  live standing = await Server.progress.standing(course_id, none)

  <title>"Assignments"</title>
  <header><h1>"Assignments"</h1></header>
  if @standing.pieces.is_empty() { <p class="empty">"No assignments have been posted yet."</p> }
  for kind in @standing.scheme.kinds if @standing.pieces.any(piece => piece.kind == kind.id) {
    <section>
      <KindHeading scheme={@standing.scheme} kind={kind}/>
      <ul class="list">
        for piece in @standing.pieces if piece.kind == kind.id {
          <li>
            <div>
              <a href="/courses/{course_id}/work/{piece.assignment_id}">{piece.title}</a>
              if piece.due is some(due) { <small>"Due {locale.date_time(due)}"</small> }
            </div>
            <StatusBadge status={piece.status}/>
          </li>
        }
      </ul>
    </section>
  }
}
