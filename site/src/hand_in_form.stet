// The form for a piece's next version. What's typed is kept on the device until it's handed in.
import calls
import drafts
import editing { Draft }
import widgets/toasts
import ../../share/token_budget { Budget }
import ../../share/pieces { Writing }
import ../../share/tokens { Price }
import ../../src/handing_in
import ../../src/work { Version }
import ./old_drafts { TakeOverOldDraft }
import ./press_guard { FileStop, PressGuard }
import ./version_reader { length_in_words }

table in_words(price: Price) -> Str {
  :free           => "This version is free."
  :first_revision => "This is your first revision, so it's free."
  :lateness       => "This version costs 1 token, since it's past your due date."
  :later_revision => "This version costs 1 token, since you've used this piece's free revision."
}

// The device doesn't keep a draft's file, so it keeps the name, to ask for the file again.
data Work { text: Writing, file_name: Text? }

const draft_name = "your work and its file"

// A revision starts from the text of the newest version.
pub view HandInForm(
  course_id: Text,
  assignment_id: Text,
  newest: Version?,
  budget: Budget?,
  on.close,
) {
  live follows = newest?.number else 0
  live decision = calls.deciding_on(@follows)
  live price = budget?.prospect(assignment_id)?.next_price
  live cost: Int = @price?.tokens else 0
  var draft = Draft<Work>.blank()
    .preset((edit new) => if newest is some(version) { new.text.set(version.text) })

  // A press sends the file that's in the field. If the draft names any other, that one is lost.
  var file_in_field: Text? = none
  live file_in_draft = @draft.file_name.value()
  live lost_file = if @file_in_draft == @file_in_field { none } else { @file_in_draft }

  var guard = PressGuard.begin(assignment_id, @cost, newest is none)

  task keep_guard_up {
    restart on @cost, @lost_file, @guard

    @guard.keep_up(@cost, @lost_file)
  }

  <form
    edits={edit @draft}
    key={assignment_id}
    on.submit={
      :send(known_cost) = @guard.press(@cost, @lost_file) else {
        // The form is busy meanwhile, so the rest of a double click isn't taken for a second press.
        await sleep(500ms)
        return
      }

      await Server.handing_in.send(
        course_id, assignment_id, @decision.seen, known_cost, form,
      ) catch e {
        @guard.note_refusal(e)
        fail e
      }
      form.reset()
      @file_in_field = none
      toasts.show("Your work is handed in.", kind: :success)
      await on.close()
    }
  >
    <div>
      <textarea
        name="text"
        aria-label="Your work"
        placeholder="Write or paste your work here."
        value={edit @draft.text}
      ></textarea>
    </div>
    <FileField
      name="attachment"
      draft={edit @draft}
      file_in_field={edit @file_in_field}
      newest={newest}
    />
    if @lost_file is some(name) {
      <p class="alert warning lost-file">
        "Your draft had {name}, which wasn't kept. Attach it again."
      </p>
    }
    <drafts.Autosave name={draft_name}/>
    <TakeOverOldDraft text={edit @draft.text} new_name={draft_name}/>
    if budget?.left is some(left) and @price is some(price) {
      <p class="alert cost" class.warning={price.tokens > 0}>
        "{in_words(price)} You have {left.with_noun("token", "tokens")} left."
      </p>
    }
    if @guard.file_stop is some(stop) { <FileStopAlert stop={stop}/> }
    <div class="row">
      <button class="primary">"Hand in version {@follows + 1}"</button>
      if newest is not none {
        <button type="button" on.click={on.close()}>"Finish later"</button>
      }
      <small class="muted end">{length_in_words(@draft.text.text())}</small>
    </div>
  </form>
}

// Puts the name of the file that's chosen in the draft.
view FileField(edit draft: Draft<Work>, edit file_in_field: Text?, newest: Version?, ...input) {
  live has_written = @draft.text.text() != (newest?.text else "")
  live file_in_draft = @draft.file_name.value()

  // A file stays in its field through "Discard" and "Continue here", so it joins the next draft.
  task join_next_draft {
    restart on @has_written, @file_in_draft

    if @has_written and @file_in_draft is none { @draft.file_name.set(@file_in_field) }
  }

  <div>
    <label>
      "Attach a file"
      <input
        type="file"
        ...
        aria-label="Attach a file"
        on.change={
          @file_in_field = event.files.first().map(file => Files.name(file))
          @draft.file_name.set(@file_in_field)
        }
      />
      if newest?.attachment_name is some(name) {
        <small>"{name} isn't carried over, so attach it again if this version needs it."</small>
      } else {
        <small>"This is optional, and can be up to 10 MB."</small>
      }
    </label>
  </div>
}

view FileStopAlert(stop: FileStop) {
  <p class="alert danger stopped" role="alert">
    "{stop.file_name} isn't attached. Attach it, or press again to hand in without it."
    if stop.tells_of_rise { " This version now costs a token." }
  </p>
}
