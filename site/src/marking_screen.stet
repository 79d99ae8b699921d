// Where an instructor reads one version and marks it. The version's number is in the address, so a
// revision that arrives meanwhile never replaces the text that they're reading.
import calls
import drafts
import editing { Draft }
import icons { Icon }
import router
import ../../share/pieces { Feedback }
import ../../src/marking
import ../../src/marking_order { WaitingPiece }
import ../../src/progress
import ../../src/verdicts { Reading }
import ../../src/work
import ./course_layout { CourseLayout }
import ./effect_badge { EffectBadge }
import ./version_reader { Instructions, Verdicts, VersionReader }

pub fn address(course_id: Str, assignment_id: Str, student_id: Str, number: Int) -> Href {
  "/courses/{course_id}/marking/{assignment_id}/{student_id}/{number}"
}

pub fn address_of(course_id: Str, piece: WaitingPiece) -> Href {
  address(course_id, piece.assignment_id, piece.student_id, piece.number)
}

view MarkingScreen(
  course_id: Text,
  assignment_id: Text,
  student_id: Text,
  number: Int,
) at "/courses/{course_id}/marking/{assignment_id}/{student_id}/{number}" in CourseLayout {
  live waiting = await Server.marking.list(course_id)
  live history = await Server.work.history(course_id, assignment_id, student_id)
  live standing = await Server.progress.standing(course_id, student_id)
  live listed = @waiting.first_where(
    it => it.assignment_id == assignment_id and it.student_id == student_id and it.number == number
  )
  live newest = @history.versions.size

  fn open_version(other: Int) {
    router.push(address(course_id, assignment_id, student_id, other))
  }

  details = @history.assignment.details

  <title>"{@standing.student}: {details.title}"</title>
  <header>
    <hgroup>
      <h1>{details.title}</h1>
      <p>
        <a href="/courses/{course_id}/students/{student_id}">{@standing.student}</a>
        if @standing.earned() is some(letter) { " · has earned {letter.label}" }
        if @standing.target_bundle() is some(target) { " · aiming for {target.letter.label}" }
      </p>
      <p><small class="address">{@standing.email}</small></p>
    </hgroup>
    if @listed is some(piece) { <EffectBadge effect={piece.effect}/> }
  </header>
  if @history.versions.first_where(it => it.number == number) is some(version) {
    <div class="desk">
      <div class="stack">
        <VersionReader history={@history} version={version} on.select={open_version(value)}/>
      </div>
      <aside class="stack">
        if number < @newest {
          <div class="alert warning">
            <p>
              "There's a newer version, which a verdict here won't cover. "
              <button class="link" on.click={open_version(@newest)}>
                "Read version {@newest}"
              </button>
            </p>
          </div>
        }
        <Verdicts version={version}/>
        verdict_count = version.verdicts.size
        <Decision
          key={verdict_count}
          reading={Reading { course_id, assignment_id, student_id, number, verdict_count }}
          next={@waiting.first()}
        />
        for earlier in @history.versions.reversed() if earlier.number < number {
          <Verdicts version={earlier}/>
        }
        <Instructions details={details}/>
      </aside>
    </div>
  } else {
    <p class="empty">"That version hasn't been handed in."</p>
  }
  <drafts.UnsavedDrafts/>
}

// Marking doesn't move on by itself, or a double click could accept the next piece unread.
view Decision(reading: Reading, next: WaitingPiece?) {
  var is_correcting = false

  if reading.verdict_count == 0 or @is_correcting {
    <VerdictForm reading={reading}/>
    return
  }

  if next is some(piece) {
    <a class="button primary" href={address_of(reading.course_id, piece)}>
      "Next piece"<Icon name={icons.arrow_right}/>
    </a>
  } else {
    <a class="button" href="/courses/{reading.course_id}/marking">"That's everything marked"</a>
  }
  <button class="ghost" on.click={@is_correcting = true}>"Correct this verdict"</button>
}

view VerdictForm(reading: Reading) {
  live decision = calls.deciding_on(reading)
  var draft = Draft<Feedback>.blank()

  <form
    class="card"
    edits={edit @draft}
    key={reading.number}
    on.submit={await Server.verdicts.give(@decision.seen, form)}
  >
    <h2>"Verdict on version {reading.number}"</h2>
    <div><label>"Feedback" <textarea value={edit @draft}></textarea></label></div>
    <drafts.Autosave name="feedback"/>
    <button class="primary" name="outcome" value="accepted">
      <Icon name={icons.check}/>"Accept"
    </button>
    <button name="outcome" value="returned">
      <Icon name={icons.undo_2}/>"Return for revision"
    </button>
  </form>
}
