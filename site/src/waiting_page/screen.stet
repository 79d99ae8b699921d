// One assignment's waiting pieces, one under another. Work that comes in meanwhile isn't shown
// until the instructor asks, since it could land among the pieces that they've already read.
import drafts
import editing { Draft }
import icons { Icon }
import page
import widgets/relative_time { RelativeTime }
import widgets/toasts
import ../../../share/pieces { Feedback }
import ../../../src/batches { Entry, Shown }
import ../course_layout { CourseLayout }
import ../marking_screen { address_of }
import ./place_keeper { element_id, PlaceKeeper, share_passed }
import ./saved_visits
import ../version_reader { AttachmentLink }
import ./visit { Row, Visit }

fn as_shown(entry: Entry) -> Shown {
  Shown { student_id: entry.piece.student_id, number: entry.version.number }
}

// The page puts `visit_id` in its own address, since the tab's history may have several visits.
view WaitingPage(
  course_id: Text,
  assignment_id: Text,
  edit visit_id: Text = "",
) at "/courses/{course_id}/assignments/{assignment_id}/waiting" in CourseLayout {
  live batch = await Server.batches.waiting(course_id, assignment_id)
  live waiting = @batch.entries.map(as_shown)
  var visit = saved_visits.resume(@visit_id) else Visit.begin(page.uuid(), @waiting)
  live by_version = Map.of(@batch.entries, it => (as_shown(it), it))
  live rows = @visit.rows()
  live cards = @rows.filter_map(row => (copy row, try @by_version.get(row.shown)))
  live unshown = @batch.entries.size - @cards.size

  // The screen doesn't start over if Back goes straight from one visit to another.
  task follow_address {
    restart on @visit_id

    if @visit_id == @visit.id { return }
    @visit = saved_visits.resume(@visit_id) else Visit.begin(page.uuid(), @waiting)
    @visit_id = @visit.id
  }

  task drop_off {
    restart on @waiting, @visit.id

    @visit.keep_only(@waiting)
  }

  task save {
    restart on @visit

    saved_visits.save(@visit)
  }

  fn show_new_work() {
    @visit.show_new_work(@waiting)
    if @visit.ahead.first() is some(row) { Window.focus(element_id(row)) }
  }

  <title>"{@batch.title}: waiting work"</title>
  <header>
    <hgroup>
      <h1>{@batch.title}</h1>
      <p>"{@batch.entries.size.with_noun("piece", "pieces")} waiting"</p>
    </hgroup>
  </header>
  if @batch.entries.is_empty() {
    <div class="empty">
      <Icon name={icons.coffee}/>
      <h2>"Nothing is waiting"</h2>
      <a href="/courses/{course_id}/assignments">"Back to the assignments"</a>
    </div>
  }
  for position, (row, entry) in @cards key row.shown.student_id {
    <EntryCard
      course_id={course_id}
      row={row}
      entry={entry}
      on.leave={@visit.move_to(position, :within(share_passed(row)))}
    />
  }
  if @unshown > 0 {
    <div class="alert warning">
      <p>
        "{@unshown.with_noun("piece has", "pieces have")} come in or been revised since you opened this page. "
        if not @cards.is_empty() { "“Accept all” only covers what's shown above. " }
        <button class="link" on.click={show_new_work()}>"Show the new work"</button>
      </p>
    </div>
  }
  if not @cards.is_empty() {
    <AcceptForm
      course_id={course_id}
      assignment_id={assignment_id}
      shown={@cards.map(it => as_shown(it.1))}
    />
  }
  <drafts.UnsavedDrafts/>
  <PlaceKeeper visit={edit @visit}/>
}

view AcceptForm(course_id: Text, assignment_id: Text, shown: List<Shown>) {
  var draft = Draft<Feedback>.blank()

  <form
    edits={edit @draft}
    key={assignment_id}
    on.submit={
      count = await Server.batches.accept(course_id, assignment_id, shown, form)
      form.reset()
      toasts.show("{count.with_noun("piece was", "pieces were")} accepted.", kind: :success)
    }
  >
    <div>
      <label>
        "Feedback"
        <textarea aria-label="Feedback" value={edit @draft}></textarea>
        <small>"This is optional, and goes to each student above."</small>
      </label>
    </div>
    <drafts.Autosave name="feedback"/>
    <div><button class="primary"><Icon name={icons.check}/>"Accept all"</button></div>
  </form>
}

view EntryCard(course_id: Text, row: Row, entry: Entry, on.leave) {
  Entry { piece, version } = entry

  <article id={element_id(row)} class="card stack" tabindex="-1">
    <div class="byline">
      <div>
        <h2>{piece.student}</h2>
        <small class="address muted">{piece.email}</small>
        <small class="muted">
          "Version {version.number} · "
          <RelativeTime at={version.handed_in_at} is_past={true}/>
          if piece.is_late { " " <span class="badge warning">"Late"</span> }
          if row.is_new { " " <span class="badge primary">"New"</span> }
        </small>
      </div>
      <a
        class="button small"
        href={address_of(course_id, piece)}
        aria-label="Mark alone: {piece.student}"
        on.click={on.leave()}
      >
        "Mark alone"
      </a>
    </div>
    if not version.text.is_blank() { <p class="writing">{version.text}</p> }
    <AttachmentLink
      course_id={course_id}
      assignment_id={piece.assignment_id}
      student_id={piece.student_id}
      version={version}
    />
  </article>
}
