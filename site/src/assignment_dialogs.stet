// The forms that post an assignment and change one. Escape keeps what was typed, and Cancel
// doesn't.
import drafts
import editing { Draft }
import widgets/dialog
import ../../share/scheme { Kind, Scheme }
import ../../share/syllabus { Assignment, AssignmentDetails }
import ../../src/assignments
import ./layout { Field }

pub view NewAssignmentDialog(course_id: Text, scheme: Scheme, kind: Kind, on.close) {
  var draft = Draft<AssignmentDetails>.blank().preset((edit new) => new.kind.set(kind.id))

  <dialog.AlertDialog aria-label="Post an assignment" on.close={on.close()}>
    <form
      edits={edit @draft}
      key={kind.id}
      on.submit={
        _ = await Server.assignments.add(course_id, form)
        on.close()
      }
    >
      <h2>"Post an assignment"</h2>
      <AssignmentFields scheme={scheme} draft={edit @draft}/>
      <drafts.Autosave name="new assignment {kind.id}"/>
      <footer>
        <button
          type="button"
          on.click={
            form.reset()
            on.close()
          }
        >
          "Cancel"
        </button>
        <button class="primary">"Post"</button>
      </footer>
    </form>
  </dialog.AlertDialog>
}

pub view EditAssignmentDialog(course_id: Text, scheme: Scheme, assignment: Assignment, on.close) {
  var draft = Draft.of(assignment.details)

  <dialog.AlertDialog aria-label="Change an assignment" on.close={on.close()}>
    <form
      edits={edit @draft}
      key={assignment.id}
      on.submit={
        await Server.assignments.update(course_id, assignment.id, form)
        on.close()
      }
    >
      <h2>"Change an assignment"</h2>
      <AssignmentFields scheme={scheme} draft={edit @draft}/>
      <drafts.Autosave name="assignment {assignment.id}"/>
      <footer>
        <button
          type="button"
          on.click={
            form.reset()
            on.close()
          }
        >
          "Cancel"
        </button>
        <button class="primary">"Save"</button>
      </footer>
    </form>
  </dialog.AlertDialog>
}

view AssignmentFields(scheme: Scheme, edit draft: Draft<AssignmentDetails>) {
  <Field label="Title" value={edit @draft.title} required autofocus/>
  <div>
    <label>
      "What it takes to be accepted"
      <textarea rows="6" value={edit @draft.instructions}></textarea>
    </label>
  </div>
  <label>
    "Counts as one"
    <select value={edit @draft.kind}>
      for kind in scheme.kinds { <option value={kind.id}>{kind.singular}</option> }
    </select>
  </label>
  <Field label="Due (optional)" type="datetime-local" value={edit @draft.due}/>
}
