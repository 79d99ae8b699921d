// One assignment's waiting pieces, one under another.
import icons { Icon }
import widgets/relative_time { RelativeTime }
import ../../src/batches { Entry }
import ./course_layout { CourseLayout }
import ./marking_screen { address_of }
import ./version_reader { AttachmentLink }

view BatchScreen(
  course_id: Text,
  assignment_id: Text,
) at "/courses/{course_id}/assignments/{assignment_id}/waiting" in CourseLayout {
  live batch = await Server.batches.waiting(course_id, assignment_id)

  <title>"{@batch.title}: waiting work"</title>
  <header>
    <hgroup>
      <h1>{@batch.title}</h1>
      <p>"{@batch.entries.size.with_noun("piece", "pieces")} waiting"</p>
    </hgroup>
  </header>
  if @batch.entries.is_empty() {
    <div class="empty">
      <Icon name={icons.coffee}/>
      <h2>"Nothing is waiting"</h2>
      <a href="/courses/{course_id}/assignments">"Back to the assignments"</a>
    </div>
  }
  for entry in @batch.entries key entry.piece.student_id {
    <EntryCard course_id={course_id} entry={entry}/>
  }
}

view EntryCard(course_id: Text, entry: Entry) {
  Entry { piece, version } = entry

  <article class="card stack">
    <div class="byline">
      <div>
        <h2>{piece.student}</h2>
        <small class="address muted">{piece.email}</small>
        <small class="muted">
          "Version {version.number} · "
          <RelativeTime at={version.handed_in_at} is_past={true}/>
          if piece.is_late { " " <span class="badge warning">"Late"</span> }
        </small>
      </div>
      <a class="button small" href={address_of(course_id, piece)} aria-label="Mark alone: {piece.student}">"Mark alone"</a>
    </div>
    if not version.text.is_blank() { <p class="writing">{version.text}</p> }
    <AttachmentLink
      course_id={course_id}
      assignment_id={piece.assignment_id}
      student_id={piece.student_id}
      version={version}
    />
  </article>
}
