// The form for a piece's next version. What's typed is kept on the device until it's handed in.
import calls
import drafts
import editing { Draft }
import widgets/toasts
import ../../share/pieces { Writing }
import ../../src/handing_in
import ../../src/work { Version }
import ./version_reader { length_in_words }

// A revision starts from the text of the newest version.
pub view HandInForm(course_id: Text, assignment_id: Text, newest: Version?, on.close) {
  live follows = newest?.number else 0
  live decision = calls.deciding_on(@follows)
  var draft = Draft<Writing>.blank()
    .preset((edit new) => if newest is some(version) { new.set(version.text) })

  <form
    edits={edit @draft}
    key={assignment_id}
    on.submit={
      await Server.handing_in.send(course_id, assignment_id, @decision.seen, form)
      form.reset()
      toasts.show("Your work is handed in.", kind: :success)
      await on.close()
    }
  >
    <div>
      <textarea
        aria-label="Your work"
        placeholder="Write or paste your work here."
        value={edit @draft}
      ></textarea>
    </div>
    <div>
      <label>
        "Attach a file"
        <input type="file" name="attachment" aria-label="Attach a file"/>
        if newest?.attachment_name is some(name) {
          <small>"{name} isn't carried over, so attach it again if this version needs it."</small>
        } else {
          <small>"This is optional, and can be up to 10 MB."</small>
        }
      </label>
    </div>
    <drafts.Autosave name="your work"/>
    <div class="row">
      <button class="primary">"Hand in version {@follows + 1}"</button>
      if newest is not none {
        <button type="button" on.click={on.close()}>"Finish later"</button>
      }
      <small class="muted end">{length_in_words(@draft.text())}</small>
    </div>
  </form>
}
