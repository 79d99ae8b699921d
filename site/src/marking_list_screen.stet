// The instructor's marking list, in the order that the server gives it.
import avatar { Avatar }
import icons { Icon }
import widgets/relative_time { RelativeTime }
import ../../src/marking
import ../../src/marking_order { Effect, WaitingPiece }
import ./course_layout { CourseLayout }
import ./effect_badge { EffectBadge }
import ./marking_screen { address_of }

table heading(effect: Effect) -> Str {
  :completes(_)      => "Would complete a bundle"
  :helps_complete(_) => "Would complete a bundle along with their other work"
  :completes_nothing => "Other work"
}

view MarkingListScreen(course_id: Text) at "/courses/{course_id}/marking" in CourseLayout {
  live waiting = await Server.marking.list(course_id)
  live headings = Set.of(@waiting.map(piece => Text(heading(piece.effect))))

  <title>"Marking"</title>
  <header>
    <hgroup>
      <h1>"Marking"</h1>
      <p>"{@waiting.size.with_noun("piece", "pieces")} waiting"</p>
    </hgroup>
    if @waiting.first() is some(first) {
      <a class="button primary" href={address_of(course_id, first)}>"Start marking"</a>
    }
  </header>
  if @waiting.is_empty() {
    <div class="empty">
      <Icon name={icons.coffee}/>
      <h2>"Nothing to mark"</h2>
      <p>"Work shows up here as it's handed in. Pieces that would complete a bundle come first."</p>
    </div>
  }
  for title in @headings {
    <section>
      <h2>{title}</h2>
      <ul class="list">
        for piece in @waiting
            if heading(piece.effect) == title
            key "{piece.assignment_id}/{piece.student_id}" {
          <WaitingRow course_id={course_id} piece={piece}/>
        }
      </ul>
    </section>
  }
}

view WaitingRow(course_id: Str, piece: WaitingPiece) {
  <li>
    <Avatar name={piece.student}/>
    <div>
      <a href={address_of(course_id, piece)}>"{piece.student}: {piece.title}"</a>
      if piece.is_late { " " <span class="badge warning">"Late"</span> }
      <small class="address">{piece.email}</small>
      <small>
        "{piece.kind} · version {piece.number} · "
        <RelativeTime at={piece.handed_in_at} is_past={true}/>
      </small>
    </div>
    <EffectBadge effect={piece.effect}/>
  </li>
}
