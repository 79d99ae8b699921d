// An instructor's assignments, under their kinds.
import calls
import drafts
import icons { Icon }
import locale
import widgets/dialog
import ../../share/scheme { count_of, Kind, Scheme }
import ../../src/assignments { ListedAssignment }
import ../../src/schemes
import ./assignment_dialogs { EditAssignmentDialog, NewAssignmentDialog }
import ./bundle_card { KindHeading }
import ./course_layout { CourseLayout }

view AssignmentsScreen(course_id: Text) at "/courses/{course_id}/assignments" in CourseLayout {
  live scheme = await Server.schemes.published(course_id)
  live posted = await Server.assignments.list(course_id)

  <title>"Assignments"</title>
  <header>
    <hgroup>
      <h1>"Assignments"</h1>
      <p>
        "Each counts once toward its kind. Post more than a grade takes, and students can choose."
      </p>
    </hgroup>
  </header>
  if not @scheme.is_published() {
    <div class="empty">
      <p>"Every assignment is a kind of work that your grades count, so start with those."</p>
      <a class="button primary" href="/courses/{course_id}/grades">"Set up the grades"</a>
    </div>
  }
  for kind in @scheme.kinds {
    <KindSection
      course_id={course_id}
      scheme={@scheme}
      kind={kind}
      posted={@posted.filter(it => it.assignment.details.kind == kind.id)}
    />
  }
  <drafts.UnsavedDrafts/>
}

view KindSection(course_id: Text, scheme: Scheme, kind: Kind, posted: List<ListedAssignment>) {
  live most_needed = scheme.bundles.map(bundle => count_of(bundle, kind.id)).max() else 0
  var is_adding = false

  <section>
    <header>
      <KindHeading scheme={scheme} kind={kind}/>
      if posted.size < @most_needed {
        <span class="badge warning">
          "Post {@most_needed - posted.size} more to put every grade in reach"
        </span>
      }
      <button on.click={@is_adding = true}><Icon name={icons.plus}/>"New {kind.singular}"</button>
    </header>
    <ul class="list">
      for listed in posted key listed.assignment.id {
        <AssignmentRow course_id={course_id} scheme={scheme} listed={listed}/>
      }
    </ul>
    if @is_adding {
      <NewAssignmentDialog
        course_id={course_id}
        scheme={scheme}
        kind={kind}
        on.close={@is_adding = false}
      />
    }
  </section>
}

view AssignmentRow(course_id: Text, scheme: Scheme, listed: ListedAssignment) {
  live title = listed.assignment.details.title
  live decision = calls.deciding_on(listed.assignment)
  var is_editing = false

  <li>
    <div>
      <strong>{@title}</strong>
      if listed.assignment.details.due is some(due) { <small>"Due {locale.date_time(due)}"</small> }
    </div>
    <Tally course_id={course_id} listed={listed}/>
    <button class="ghost icon" aria-label="Edit {@title}" on.click={@is_editing = true}>
      <Icon name={icons.pencil}/>
    </button>
    <button
      class="ghost icon"
      aria-label="Delete {@title}"
      disabled={not listed.may_delete}
      on.click={
        if await dialog.confirm("Delete “{@title}”?", accept: "Delete", is_destructive: true) {
          await Server.assignments.delete(course_id, @decision.seen)
        }
      }
    >
      <Icon name={icons.trash}/>
    </button>
    if @is_editing {
      <EditAssignmentDialog
        course_id={course_id}
        scheme={scheme}
        assignment={listed.assignment}
        on.close={@is_editing = false}
      />
    }
  </li>
}

// A phone only has room for the count that's a link.
view Tally(course_id: Text, listed: ListedAssignment) {
  <span class="row" class.wide-only={listed.waiting == 0}>
    if listed.accepted > 0 {
      <span class="badge success wide-only">"{listed.accepted} accepted"</span>
    }
    if listed.waiting > 0 {
      <a
        class="badge primary"
        href="/courses/{course_id}/assignments/{listed.assignment.id}/waiting"
      >
        "{listed.waiting} to mark"
      </a>
    }
    if listed.returned > 0 {
      <span class="badge warning wide-only">"{listed.returned} returned"</span>
    }
  </span>
}
