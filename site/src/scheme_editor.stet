// The form for a course's kinds of work, and for how many of each a grade takes.
import editing { Draft }
import icons { Icon }
import widgets/dialog
import widgets/toasts
import ../../share/grades { Bundle, Count, KindId, Letter, Need }
import ../../share/scheme { Kind, max_kinds, Scheme }
import ../../src/schemes
import ./bundle_card { Seal }

// A new course starts from this, since an example explains the idea better than a blank form does.
pub const suggestion = Scheme {
  kinds: [
    Kind { id: 1, singular: "lab", plural: "labs" },
    Kind { id: 2, singular: "essay", plural: "essays" },
  ],
  bundles: [suggest(:a, 5, 3), suggest(:b, 4, 2), suggest(:c, 3, 1), suggest(:d, 2, 1)],
}

fn suggest(letter: Letter, labs: Count, essays: Count) -> Bundle {
  Bundle { letter, needs: [Need { kind: 1, count: labs }, Need { kind: 2, count: essays }] }
}

pub view SchemeEditor(course_id: Text, scheme: Scheme, is_binding: Bool, on.close) {
  var draft =
    Draft.of(scheme).preset((edit new) => if not scheme.is_published() { new.set(suggestion) })

  <form
    class="scheme-editor"
    edits={edit @draft}
    key={course_id}
    on.submit={
      if is_binding and not await confirm_easing() { return }
      await Server.schemes.publish(course_id, form)
      toasts.show("The grades are published.", kind: :success)
      on.close()
    }
  >
    <p class="alert">
      if is_binding {
        "Work has been handed in, so you can ease a grade or add one, but not make one harder. "
        "The kinds of work keep their names."
      } else {
        "Check these with care. Once the first piece is handed in, a grade can only be made easier, "
        "and no kind of work can be renamed."
      }
    </p>
    <KindsEditor draft={edit @draft} promised={if is_binding { scheme } else { Scheme {} }}/>
    <BundlesEditor draft={edit @draft}/>
    <footer>
      <button class="primary">"Publish grades"</button>
      if scheme.is_published() {
        <button type="button" on.click={on.close()}>"Cancel"</button>
      }
    </footer>
  </form>
}

fn confirm_easing() -> Bool {
  detail = "This can't be undone, since a grade can't be made harder again."
  await dialog.confirm("Change the grades for good?", detail: detail, accept: "Publish")
}

// The kinds in `promised` can't be renamed.
view KindsEditor(edit draft: Draft<Scheme>, promised: Scheme) {
  fn add_kind() {
    id = Random.below(1 << 50)
    @draft.kinds.add().id.set(id)
    for edit bundle in @draft.bundles { bundle.needs.push(Draft.of(Need { kind: id, count: 0 })) }
  }

  fn remove_kind(id: KindId?) {
    @draft.kinds.retain(kind => kind.id.value() != id)
    for edit bundle in @draft.bundles { bundle.needs.retain(need => need.kind.value() != id) }
  }

  <h2>"Kinds of work"</h2>
  for i, kind in @draft.kinds {
    is_fixed = promised.kinds.any(it => it.id == kind.id.value())
    <div class="kind-row">
      <span class="muted">"One"</span>
      <div>
        <input
          aria-label="Kind {i + 1}, singular"
          placeholder="quiz"
          readonly={is_fixed}
          value={edit @draft.kinds[i].singular}
        />
      </div>
      <span class="muted">"two"</span>
      <div>
        <input
          aria-label="Kind {i + 1}, plural"
          placeholder="quizzes"
          readonly={is_fixed}
          value={edit @draft.kinds[i].plural}
        />
      </div>
      <RemoveButton aria-label="Remove kind {i + 1}" on.click={remove_kind(kind.id.value())}/>
    </div>
  }
  if @draft.kinds.size < max_kinds {
    <div>
      <button type="button" class="small" on.click={add_kind()}>
        <Icon name={icons.plus}/>"Add a kind of work"
      </button>
    </div>
  }
}

view BundlesEditor(edit draft: Draft<Scheme>) {
  live offered = @draft.bundles.filter_map(bundle => bundle.letter.value())

  fn add_grade(letter: Letter) {
    needs = @draft.kinds.filter_map(kind => kind.id.value()).map(kind => Need { kind, count: 0 })
    @draft.bundles.insert(
      @offered.count(other => other.is_above(letter)),
      Draft.of(Bundle { letter, needs }),
    )
  }

  <h2>"Accepted pieces that each grade takes"</h2>
  <div class="bundles">
    for i, bundle in @draft.bundles {
      label = bundle.letter.value()?.label else ""
      <div class="card stack">
        <div class="row">
          <Seal letter={bundle.letter.value()}/>
          <RemoveButton
            class="end"
            aria-label="Remove grade {label}"
            on.click={_ = @draft.bundles.remove(i)}
          />
        </div>
        for j, need in bundle.needs key need.kind.text() {
          plural = @draft.kinds
              .first_where(kind => kind.id.value() == need.kind.value())?.plural
              .text()
            else ""
          <div>
            <label class="count">
              <input
                type="number"
                aria-label="{plural} for {label}"
                value={edit @draft.bundles[i].needs[j].count}
              />
              {plural}
            </label>
          </div>
        }
      </div>
    }
  </div>
  <div class="row">
    <span class="muted">"Add a grade:"</span>
    for letter in Letter.all if not @offered.has(letter) {
      <button
        type="button"
        class="small"
        aria-label="Add grade {letter.label}"
        on.click={add_grade(letter)}
      >
        {letter.label}
      </button>
    }
  </div>
}

view RemoveButton(...button) {
  <button type="button" class="ghost icon" ...><Icon name={icons.x}/></button>
}
