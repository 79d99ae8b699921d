// The first screen lists the courses that someone teaches or takes.
import drafts
import icons { Icon }
import router
import widgets/dialog
import ../../src/courses { CourseSummary }
import ../../src/marking
import ../../src/progress
import ./layout { Field, HomeLayout }
import ../../src/enrollment

view HomeScreen() at "/" in HomeLayout {
  live home = await Server.courses.mine()
  var is_creating = false

  <title>"Your courses"</title>
  <header>
    <h1>"Your courses"</h1>
    if @home.may_make_courses {
      <button class="primary" on.click={@is_creating = true}>
        <Icon name={icons.plus}/>"New course"
      </button>
    }
  </header>
  if @home.courses.is_empty() {
    <div class="empty">
      <Icon name={icons.library}/>
      <h2>"No courses yet"</h2>
      <p>"The courses that you take or teach will be listed here."</p>
    </div>
  } else {
    <div class="course-cards">
      for course in @home.courses { <CourseCard course={course}/> }
    </div>
  }
  <UnsentDrafts/>
  <JoinForm/>
  if @is_creating { <NewCourseDialog on.close={@is_creating = false}/> }
}

view CourseCard(course: CourseSummary) {
  section = if course.is_teaching { "marking" } else { "progress" }

  <article class="card course-card">
    <h2><a href="/courses/{course.id}/{section}">{course.details.title}</a></h2>
    <p class="muted">
      {course.instructor}
      if not course.details.term.is_blank() { " · {course.details.term}" }
    </p>
    if course.is_teaching {
      <MarkingGlance course_id={course.id}/>
    } else {
      <GradeGlance course_id={course.id}/>
    }
  </article>
}

view MarkingGlance(course_id: Text) {
  live waiting = Server.marking.list(course_id)

  <div class="row">
    <span class="badge">"Teaching"</span>
    if @waiting is some(waiting) and not waiting.is_empty() {
      <span class="badge warning">"{waiting.size} to mark"</span>
    }
  </div>
}

view GradeGlance(course_id: Text) {
  live standing = Server.progress.standing(course_id, none)

  <div class="row">
    if @standing is some(standing) {
      if standing.earned() is some(letter) {
        <span class="badge success">"Earned {letter.label}"</span>
      }
      if standing.target_bundle() is some(target) {
        <span class="badge primary">"Aiming for {target.letter.label}"</span>
      }
      to_revise = standing.kinds(:returned).size
      if to_revise > 0 { <span class="badge warning">"{to_revise} to revise"</span> }
    }
  </div>
}

// If a draft's assignment has been deleted, this is the only link that's left to it.
view UnsentDrafts() {
  live unsent = drafts.on_other_screens()

  if @unsent.is_empty() { return }
  <section class="unsent-drafts">
    <h2>"Unsent drafts"</h2>
    <p class="muted">"These are only on this device."</p>
    <ul class="list">
      for draft in @unsent key draft.id {
        <li><a href={Href.on_this_site(draft.path)}>{first_words(draft)}</a></li>
      }
    </ul>
  </section>
}

fn first_words(draft: drafts.Summary) -> Text {
  field = draft.unshown.first() else return "A draft"
  "{field.label}: {field.text.first_bytes(60)}…"
}

view JoinForm() {
  <section>
    <h2>"Join a course"</h2>
    <p class="muted">"Enter the code that your instructor gave you."</p>
    <form
      class="row short-form"
      on.submit={
        id = await Server.enrollment.join(form)
        form.reset()
        router.push("/courses/{id}/progress")
      }
    >
      <div>
        <input
          name="code"
          aria-label="Join code"
          placeholder="ABCD-2345"
          required
          autocomplete="off"
        />
      </div>
      <button>"Join course"</button>
    </form>
  </section>
}

view NewCourseDialog(on.close) {
  <dialog.Dialog aria-label="Make a course" on.close={on.close()}>
    <form
      on.submit={
        id = await Server.courses.create(form)
        router.push("/courses/{id}/grades")
      }
    >
      <h2>"Make a course"</h2>
      <Field label="Title" name="title" required autofocus/>
      <Field label="Term" name="term" placeholder="Spring 2027"/>
      <footer>
        <button type="button" on.click={on.close()}>"Cancel"</button>
        <button class="primary">"Create course"</button>
      </footer>
    </form>
  </dialog.Dialog>
}
