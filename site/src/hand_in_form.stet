// The form for a piece's next version. What's typed is kept on the device until it's handed in.
import calls
import drafts
import editing { Draft }
import router
import widgets/toasts
import ../../share/budget { Budget }
import ../../share/pieces { Writing }
import ../../share/tokens { cost_rose, Price }
import ../../src/handing_in
import ../../src/work { Version }
import ./old_drafts { TakeOverOldDraft }
import ./version_reader { length_in_words }

table in_words(price: Price) -> Str {
  :free           => "This version is free."
  :first_revision => "This is your first revision, so it's free."
  :lateness       => "This version costs 1 token, since it's past your due date."
  :later_revision => "This version costs 1 token, since you've used this piece's free revision."
}

// The device doesn't keep a draft's file, so it keeps the name, to ask for the file again.
data Work { text: Writing, file_name: Text? }

const draft_name = "your work and its file"

// Each assignment's last `knows_it_costs`. Back may draw a first version's form from old results,
// and then start it over with a higher cost, which has to count as a rise too.
var knew_it_costs = Map<Text, Bool>()

// A revision starts from the text of the newest version.
pub view HandInForm(
  course_id: Text,
  assignment_id: Text,
  newest: Version?,
  budget: Budget?,
  on.close,
) {
  live follows = newest?.number else 0
  live decision = calls.deciding_on(@follows)
  live price = budget?.prospect(assignment_id)?.next_price
  live cost: Int = @price?.tokens else 0

  // Someone who is writing may not see the cost rise, so that only counts as shown once it has been
  // refused. `deciding_on` would stop them a second time, and for a cost that has fallen.
  var knows_it_costs = if newest is none and router.arrival is :back_forward {
    @knew_it_costs.get(assignment_id) else (@cost > 0)
  } else {
    @cost > 0
  }

  var draft = Draft<Work>.blank()
    .preset((edit new) => if newest is some(version) { new.text.set(version.text) })
  live has_written = @draft.text.text() != (newest?.text else "")
  var chosen_file: Text? = none
  live drafts_file = @draft.file_name.value()
  live lost_file = if @drafts_file != @chosen_file { @drafts_file } else { none }
  var why_stopped: Text? = none  // This lasts only while that file is lost.

  task notice_falls {
    restart on @cost, @knows_it_costs

    if @cost == 0 { @knows_it_costs = false }
    @knew_it_costs[assignment_id] = @knows_it_costs
  }

  task warn_afresh {
    restart on @lost_file

    @why_stopped = none
  }

  // A file stays in its field through "Discard" and "Continue here", so it joins the next draft.
  task name_chosen_file {
    restart on @has_written, @drafts_file

    if @has_written and @drafts_file is none { @draft.file_name.set(@chosen_file) }
  }

  // This tells of any rise in the cost too, so that the next press goes ahead.
  fn stop_for_lost_file(name: Text) {
    rise = if @cost > 0 and not @knows_it_costs { " This version now costs a token." } else { "" }
    @why_stopped = "{name} isn't attached. Attach it, or press again to hand in without it.{rise}"
    @knows_it_costs = @cost > 0

    // The form is busy meanwhile, so the rest of a double click isn't taken for a second press.
    await sleep(500ms)
  }

  <form
    edits={edit @draft}
    key={assignment_id}
    on.submit={
      if @lost_file is some(name) and @why_stopped is none {
        await stop_for_lost_file(name)
        return
      }

      shown_cost = if @knows_it_costs { @cost } else { 0 }
      await Server.handing_in.send(
        course_id, assignment_id, @decision.seen, shown_cost, form,
      ) catch e {
        if e.code == cost_rose { @knows_it_costs = true }
        fail e
      }
      form.reset()
      @chosen_file = none
      toasts.show("Your work is handed in.", kind: :success)
      await on.close()
    }
  >
    <div>
      <textarea
        name="text"
        aria-label="Your work"
        placeholder="Write or paste your work here."
        value={edit @draft.text}
      ></textarea>
    </div>
    <div>
      <label>
        "Attach a file"
        <input
          type="file"
          name="attachment"
          aria-label="Attach a file"
          on.change={
            @chosen_file = event.files.first().map(file => Files.name(file))
            @draft.file_name.set(@chosen_file)
          }
        />
        if newest?.attachment_name is some(name) {
          <small>"{name} isn't carried over, so attach it again if this version needs it."</small>
        } else {
          <small>"This is optional, and can be up to 10 MB."</small>
        }
      </label>
    </div>
    if @lost_file is some(name) {
      <p class="alert warning lost-file">
        "Your draft had {name}, which wasn't kept. Attach it again."
      </p>
    }
    <drafts.Autosave name={draft_name}/>
    <TakeOverOldDraft text={edit @draft.text} new_name={draft_name}/>
    if budget?.left is some(left) and @price is some(price) {
      <p class="alert cost" class.warning={price.tokens > 0}>
        "{in_words(price)} You have {left.with_noun("token", "tokens")} left."
      </p>
    }
    if @why_stopped is some(why) { <p class="alert danger stopped" role="alert">{why}</p> }
    <div class="row">
      <button class="primary">"Hand in version {@follows + 1}"</button>
      if newest is not none {
        <button type="button" on.click={on.close()}>"Finish later"</button>
      }
      <small class="muted end">{length_in_words(@draft.text.text())}</small>
    </div>
  </form>
}
