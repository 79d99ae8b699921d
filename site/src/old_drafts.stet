// Earlier releases kept a student's draft as just its text, and Autosave can't put one of that
// shape back in today's form. A device erases a draft after six months unopened.
import drafts
import editing { Draft }
import router
import ../../share/pieces { Writing }

const old_name = "your work"

// Moves such a draft's text into the form, unless that has a draft of its own under `new_name`.
pub view TakeOverOldDraft(edit text: Draft<Writing>, new_name: Str) {
  live found = if drafts.exists(old_name) and not drafts.exists(new_name) {
    path = router.shown_url().cut('?').0.cut('#').0
    drafts.all.first_where(it => it.path == path and it.status is :restored | :not_saved)
  } else {
    none
  }

  task take_over {
    await next_draw()  // The form starts its draft afresh as it appears.
    await until @found is not none
    earlier = @found else panic("it was just found")
    field = earlier.unshown.first() else return
    editing.enter(edit @text, field.text)
    await until drafts.all.any(it => it.id != earlier.id and it.has_form and it.is_stored)
    drafts.discard(earlier)
  }
}
