// Where an instructor publishes what each grade takes.
import icons { Icon }
import ../../src/schemes
import ./bundle_card { BundleCard }
import ./course_layout { CourseLayout }
import ./scheme_editor { SchemeEditor }

view GradesScreen(course_id: Text) at "/courses/{course_id}/grades" in CourseLayout {
  live scheme = await Server.schemes.published(course_id)
  live is_binding = await Server.schemes.is_binding(course_id)
  var is_editing = false
  live shows_editor = @is_editing or not @scheme.is_published()

  <title>"Grades"</title>
  <header>
    <hgroup>
      <h1>"Grades"</h1>
      <p>
        "A grade is earned when every count in its bundle is met. Extra work of one kind never replaces another."
      </p>
    </hgroup>
    if not @shows_editor {
      <button on.click={@is_editing = true}><Icon name={icons.pencil}/>"Change grades"</button>
    }
  </header>
  if @shows_editor {
    <SchemeEditor
      course_id={course_id}
      scheme={@scheme}
      is_binding={@is_binding}
      on.close={@is_editing = false}
    />
  } else {
    <div class="bundles">
      for bundle in @scheme.bundles { <BundleCard scheme={@scheme} bundle={bundle}/> }
    </div>
    <p class="muted">
      "Students can see these. To meet them, they need "
      <a href="/courses/{course_id}/assignments">"assignments"</a>
      " of each kind."
    </p>
  }
}
