// The form that gives one student an extension, or changes it.
import editing { Draft }
import locale
import widgets/dialog
import ../../share/standing { Piece }
import ../../src/extensions { Extension }
import ./layout { Field }

pub view ExtensionButton(course_id: Text, student_id: Text, piece: Piece) {
  var is_open = false

  <button class="ghost small" aria-label="Extend {piece.title}" on.click={@is_open = true}>
    "Extend"
  </button>
  if @is_open {
    <ExtensionDialog
      course_id={course_id}
      student_id={student_id}
      piece={piece}
      on.close={@is_open = false}
    />
  }
}

view ExtensionDialog(course_id: Text, student_id: Text, piece: Piece, on.close) {
  var draft = Draft.of(Extension { due: piece.extension })

  <dialog.AlertDialog aria-label="Give an extension" on.close={on.close()}>
    <form
      edits={edit @draft}
      key={piece.assignment_id}
      on.submit={
        await Server.extensions.give(course_id, piece.assignment_id, student_id, form)
        on.close()
      }
    >
      <h2>"Extend {piece.title}"</h2>
      if piece.due is some(due) { <p>"For this student, it's due {locale.date_time(due)}."</p> }
      <Field label="Extended to" type="datetime-local" value={edit @draft.due} autofocus/>
      <p class="muted">
        "Their due date is the later of this and the class's, though nothing is taken once the course has closed. An extension can't be removed, and bringing it forward takes 7 days' notice."
      </p>
      <footer>
        <button type="button" on.click={on.close()}>"Cancel"</button>
        <button class="primary">"Save"</button>
      </footer>
    </form>
  </dialog.AlertDialog>
}
