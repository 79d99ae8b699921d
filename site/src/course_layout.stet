// Goes around every screen of a course.
import icons { Icon }
import locale
import router
import ../../src/account
import ../../src/courses
import ./layout { AccountLinks, Brand, Layout }

pub view CourseLayout(course_id: Text, children: view()) at "/courses/{course_id}" in Layout {
  live name = await Server.account.my_name()
  live course = await Server.courses.one(course_id)

  task live { await Server.follow_changes() }

  <div class="shell side">
    <header>
      <Brand/>
      <nav aria-label="Course">
        if @course.is_teaching {
          <InstructorLinks course_id={course_id}/>
        } else {
          <StudentLinks course_id={course_id}/>
        }
      </nav>
      <AccountLinks name={@name}/>
    </header>
    <main class="flow">
      <p class="course-name">
        <a href="/">"Courses"</a>
        " / {@course.details.title} "
        if @course.is_closed {
          <span class="badge">"Closed"</span>
        } else if @course.details.closes_at is some(closing) {
          <span class="badge">"Closes {locale.date_time(closing)}"</span>
        }
      </p>
      children()
    </main>
  </div>
}

view InstructorLinks(course_id: Str) {
  <SectionLink course_id={course_id} section="marking">
    <Icon name={icons.inbox}/>"Marking"
  </SectionLink>
  <SectionLink course_id={course_id} section="students">
    <Icon name={icons.users}/>"Students"
  </SectionLink>
  <SectionLink course_id={course_id} section="assignments">
    <Icon name={icons.file_text}/>"Assignments"
  </SectionLink>
  <SectionLink course_id={course_id} section="grades">
    <Icon name={icons.layers}/>"Grades"
  </SectionLink>
  <SectionLink course_id={course_id} section="settings">
    <Icon name={icons.settings}/>"Settings"
  </SectionLink>
}

view StudentLinks(course_id: Str) {
  <SectionLink course_id={course_id} section="progress">
    <Icon name={icons.target}/>"Your grade"
  </SectionLink>
  <SectionLink course_id={course_id} section="work">
    <Icon name={icons.file_text}/>"Assignments"
  </SectionLink>
}

view SectionLink(course_id: Str, section: Str, children: view()) {
  <a
    href="/courses/{course_id}/{section}"
    aria-current={if router.segments().get(2) == section { "page" }}
  >
    children()
  </a>
}
