// A course's join code and details, for its instructor.
import editing { Draft }
import widgets/dialog
import widgets/toasts
import ../../share/syllabus { CourseDetails }
import ../../share/tokens { max_tokens }
import ../../src/courses
import ../../src/enrollment
import ./course_layout { CourseLayout }
import ./layout { Field }

view SettingsScreen(course_id: Text) at "/courses/{course_id}/settings" in CourseLayout {
  live course = await Server.courses.one(course_id)
  live code = await Server.enrollment.join_code(course_id)

  <title>"Settings"</title>
  <header><h1>"Settings"</h1></header>
  <div class="columns">
    <DetailsForm course_id={course_id} details={@course.details}/>
    <JoinCode course_id={course_id} code={@code}/>
  </div>
}

view DetailsForm(course_id: Text, details: CourseDetails) {
  var draft = Draft.of(details)

  <form
    class="card"
    edits={edit @draft}
    key={course_id}
    on.submit={
      await Server.courses.update(course_id, form)
      toasts.show("The settings are saved.", kind: :success)
    }
  >
    <h2>"Course"</h2>
    <Field label="Title" value={edit @draft.title} required/>
    <Field label="Term" value={edit @draft.term}/>
    <Field label="Closes" type="datetime-local" value={edit @draft.closes_at}/>
    <p class="muted">
      "Nothing can be handed in once the course has closed, though you can still mark. Leave it blank to stay open. Once work is in, closing sooner takes 7 days' notice."
    </p>
    <div>
      <label>
        "Tokens for each student"
        <select value={edit @draft.allowance}>
          <option value="">"Off"</option>
          for count in 0..=max_tokens { <option value={count}>"{count}"</option> }
        </select>
      </label>
    </div>
    <p class="muted">
      "A late version costs a token, and so does each revision of a piece after its first. With tokens off, everything is free. Once work is in, you can raise the number or turn them off, but can't lower it or turn them on."
    </p>
    <footer><button class="primary">"Save"</button></footer>
  </form>
}

view JoinCode(course_id: Text, code: Str) {
  <div class="card stack">
    <h2>"Join code"</h2>
    <p class="muted">
      "Students create an account, and enter this on their first screen. Anyone who has it can join, until the course closes."
    </p>
    <p class="join-code">{code}</p>
    <div>
      <button
        on.click={
          detail = "The old one will stop working. Students who have already joined will stay."
          if await dialog.confirm("Replace the join code?", detail: detail, accept: "Replace") {
            await Server.enrollment.replace_code(course_id)
          }
        }
      >
        "Get a new code"
      </button>
    </div>
  </div>
}
