// Every student's grade, target and what they're missing.
import browser
import csv
import icons { Icon }
import extra/data_table { column, DataTable }
import widgets/dialog
import ../../src/enrollment
import ../../src/roster { RosterRow }
import ./bundle_card { Seal }
import ./course_layout { CourseLayout }

view RosterScreen(course_id: Text) at "/courses/{course_id}/students" in CourseLayout {
  live everyone = await Server.roster.list(course_id)
  live attending = @everyone.filter(student => not student.is_removed)
  live removed = @everyone.filter(student => student.is_removed)

  <title>"Students"</title>
  <header>
    <hgroup>
      <h1>"Students"</h1>
      <p>"{@attending.size} enrolled"</p>
    </hgroup>
    <button on.click={download_grades(@attending)}>
      <Icon name={icons.download}/>"Download grades"
    </button>
  </header>
  if @attending.is_empty() {
    <div class="empty">
      <p>"Students join by the course's code."</p>
      <a class="button primary" href="/courses/{course_id}/settings">"Show the join code"</a>
    </div>
  } else {
    <RosterTable course_id={course_id} students={@attending}/>
  }
  if not @removed.is_empty() {
    <RemovedStudents course_id={course_id} students={@removed}/>
  }
}

view RosterTable(course_id: Text, students: List<RosterRow>) {
  live has_tokens = students.any(student => student.tokens_left is not none)
  live columns = [
    column("name", "Student", also_shows: ["email"]),
    column("earned", "Earned"),
    column("target", "Target"),
    column("missing", "Still needed", sortable: false, cell_class: "wrap"),
    column("accepted", "Accepted"),
    column("waiting", "Waiting"),
    column("tokens_left", "Tokens left"),
    data_table.actions_column("Remove"),
  ].filter(it => @has_tokens or it.field != "tokens_left")
  live table = data_table.table(students, student => student.id, @columns, default_sort: "name")

  <DataTable table={@table} label="Students" class="roster">
    view cell(student, field) {
      match field {
        "name" => <div>
          <a class="row-link" href="/courses/{course_id}/students/{student.id}">{student.name}</a>
          <small class="muted">{student.email}</small>
        </div>
        "earned" => <Seal letter={student.earned} is_earned={student.earned is not none}/>
        "target" => <Seal letter={student.target}/>
        "missing" => <div>
          {student.missing}
          if student.is_out_of_reach {
            <div><span class="badge warning">"Out of reach"</span></div>
          }
        </div>
        "actions" => <RemoveButton course_id={course_id} student={student}/>
        else => "{@table.cell_text(student, field)}"
      }
    }
  </DataTable>
}

view RemoveButton(course_id: Text, student: RosterRow) {
  <button
    class="ghost icon"
    aria-label="Remove {student.name}"
    on.click={
      detail =
        "They won't be able to open the course. Their work is kept, and you can let them back in."
      if await dialog.confirm(
        "Remove {student.name}?",
        detail: detail,
        accept: "Remove student",
        is_destructive: true,
      ) {
        await Server.enrollment.set_removed(course_id, student.id, true)
      }
    }
  >
    <Icon name={icons.user_minus}/>
  </button>
}

view RemovedStudents(course_id: Text, students: List<RosterRow>) {
  <section>
    <h2>"Removed"</h2>
    <ul class="list">
      for student in students {
        <li>
          <div>{student.name}<small>{student.email}</small></div>
          <button
            aria-label="Let {student.name} back in"
            on.click={await Server.enrollment.set_removed(course_id, student.id, false)}
          >
            "Let back in"
          </button>
        </li>
      }
    </ul>
  </section>
}

fn download_grades(students: [RosterRow]) {
  var sheet = csv.Writer.for_people(',', [:words, :words])
  sheet.write_row(["Student", "Email", "Grade"])
  for student in students.sorted_by(it => it.name[..]) {
    // A registrar's system expects a hyphen in A-, and not a minus sign.
    grade = (student.earned?.label else "").replace("−", "-")
    sheet.write_row([student.name, student.email, grade])
  }

  Files.download(File(["\u{feff}{sheet.take_text()}"], "grades.csv"))
}
