// Where the organizer enters the courses, and gives each a host.
import avatar { Avatar }
import calls
import editing { Draft }
import icons
import extra/sortable { Sortable }
import widgets/dialog
import ../../share/plan { Course }
import ../../src/courses
import ../../src/dinners { Board }
import ./host_picker { HostDialog }
import ./layout { Field, FormButtons, IconButton, TitledDialog }

pub view CoursesSection(board: Board) {
  // A course stays where it was dropped while that's being saved.
  live in_order = {
    var listed = board.plan.courses
    if Server.courses.reorder.pending_for(board.id) is some(call)
        and listed.find_where(it => it.id == call.course_id) is some(from) {
      moved = listed.remove(from)
      listed.insert(listed.find_where(it => it.id == call.before) else listed.size, moved)
    }

    listed
  }

  <div class="with-aside">
    <section class="stack">
      <p class="muted">
        "Guests change tables after each course. Drag the courses into the order that they're served."
      </p>
      <Sortable
        items={@in_order}
        id={course => course.id}
        name={course => course.name}
        label="Courses"
        by_handle_only={true}
        on.move={Server.courses.reorder(board.id, value.id, value.before)}
      >
        view row(course) { <CourseRow board={board} course={course}/> }
      </Sortable>
    </section>
    <form
      class="card"
      on.submit={
        await Server.courses.add(board.id, form)
        form.reset()
      }
    >
      <Field label="New course" name="name" placeholder="Cheese" required/>
      <button class="primary">"Add the course"</button>
    </form>
  </div>
}

view CourseRow(board: Board, course: Course) {
  live decision = calls.deciding_on(course)
  live host = board.hosts.get(course.id)
  var is_renaming = false
  var is_choosing = false

  action remove() {
    skip if running

    question = "Remove {course.name}?"
    detail = "Its seating goes with it. This can't be undone."
    if await dialog.confirm(question, detail: detail, accept: "Remove", is_destructive: true) {
      await Server.courses.remove(board.id, @decision.seen)
    }
  }

  <div class="course row">
    <div class="about"><h3>{course.name}</h3></div>
    <button aria-label="Choose a host for {course.name}" on.click={@is_choosing = true}>
      if @host is some(host) {
        <Avatar name={host.name}/>
      } else {
        <icons.Icon name={icons.user_plus}/>
      }
      <span class="host-name">{@host?.name else "No host yet"}</span>
    </button>
    <IconButton icon={icons.pencil} label="Rename {course.name}" on.click={@is_renaming = true}/>
    <IconButton icon={icons.trash_2} label="Remove {course.name}" on.click={remove()}/>
    if @is_choosing {
      <HostDialog id={board.id} course={course} host={@host} on.close={@is_choosing = false}/>
    }
    if @is_renaming {
      <RenameDialog id={board.id} course={course} on.close={@is_renaming = false}/>
    }
  </div>
}

view RenameDialog(id: Text, course: Course, on.close) {
  var draft = Draft.of(course.name)

  <TitledDialog title="Rename a course" on.close={on.close()}>
    <form
      edits={edit @draft}
      key={Int(course.id)}
      on.submit={
        await Server.courses.rename(id, course.id, form)
        on.close()
      }
    >
      <Field label="Name" value={edit @draft} required autofocus/>
      <FormButtons submit="Save" on.cancel={on.close()}/>
    </form>
  </TitledDialog>
}
