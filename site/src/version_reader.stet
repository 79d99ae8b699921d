// A piece's versions and verdicts, as both its author and their instructor read them.
import icons { Icon }
import locale
import extra/diff_view
import extra/prose_diff
import widgets/tabs
import ../../share/syllabus { AssignmentDetails, is_late }
import ../../src/work { History, Verdict, Version }

pub fn length_in_words(text: Str) -> Text { text.words().list().size.with_noun("word", "words") }

pub view VersionReader(history: History, version: Version, on.select: Int) {
  live previous = history.versions.first_where(it => it.number == version.number - 1)
  var shows_changes = false

  <tabs.Tabs
    id="versions"
    aria-label="Versions"
    items={history.versions.map(it => it.number)}
    selected={version.number}
    on.select={on.select(value)}
  >
    view label(number) { "Version {number}" }
  </tabs.Tabs>
  <tabs.Panel id="versions" class="stack">
    <div class="row">
      <small class="muted">
        "{locale.date_time(version.handed_in_at)} · {length_in_words(version.text)}"
      </small>
      if version.number == 1 and is_late(history.assignment.details.due, version.handed_in_at) {
        <span class="badge warning">"Late"</span>
      }
      if @previous is not none {
        <label class="end">
          <input type="checkbox" role="switch" checked={edit @shows_changes}/>"Show changes"
        </label>
      }
    </div>
    <div class="card paper">
      if @shows_changes and @previous is some(previous) {
        <diff_view.Prose
          before={prose_diff.from_text(previous.text)}
          after={prose_diff.from_text(version.text)}
          whole_text={true}
        />
      } else {
        <p class="writing">{version.text}</p>
      }
      <AttachmentLink
        course_id={history.course_id}
        assignment_id={history.assignment.id}
        student_id={history.student_id}
        version={version}
      />
    </div>
  </tabs.Panel>
}

pub view AttachmentLink(course_id: Str, assignment_id: Str, student_id: Str, version: Version) {
  name = version.attachment_name else return

  <a
    class="attachment"
    href="/attachments/{course_id}/{assignment_id}/{student_id}/{version.number}"
    target="_blank"
    rel="external"
  >
    <Icon name={icons.paperclip}/>
    {name}
  </a>
}

// The verdict that stands comes first, and then any that it corrected.
pub view Verdicts(version: Version) {
  for i, verdict in version.verdicts.reversed() key i {
    <VerdictNote number={version.number} verdict={verdict} is_corrected={i > 0}/>
  }
}

view VerdictNote(number: Int, verdict: Verdict, is_corrected: Bool) {
  <div class="verdict {verdict.outcome.name}" class.corrected={is_corrected}>
    <strong>
      "Version {number} {verdict.outcome.name}"
      if is_corrected { " (since corrected)" }
    </strong>
    if not verdict.feedback.is_blank() { <p class="writing">{verdict.feedback}</p> }
    <small class="muted">{locale.date_time(verdict.given_at)}</small>
  </div>
}

pub view Instructions(details: AssignmentDetails) {
  if not details.instructions.is_blank() {
    <div class="instructions">
      <h2>"What it takes to be accepted"</h2>
      <p class="writing">{details.instructions}</p>
    </div>
  }
}
