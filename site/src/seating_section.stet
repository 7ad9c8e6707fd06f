// The seating plan, one course at a time.
import widgets/tabs
import ../../share/plan { Course, Plan }
import ../../share/seating { Pair, Seating }
import ../../share/tally
import ../../src/dinners { Board }
import ../../src/seats
import ./course_floor { CourseFloor }

// `asked_for` is the id of the course in the address. Without one, a host starts at their own.
pub view SeatingSection(board: Board, edit asked_for: Int?) {
  // A host's moves show while they're still being saved.
  live plan = {
    var moved = board.plan
    for call in Server.seats.arrange.pending {
      wanted = Seating.checked(call.args.wanted) else continue
      if call.args.id != board.id or not moved.fits(wanted) { continue }
      if edit moved.courses.first_where(it => it.id == call.args.course_id) is some(course)
          and course.leaves_out_the_away(wanted) {
        course.seating = wanted
      }
    }

    moved
  }

  live moved_board = Board { ..board, plan: @plan }
  live repeated = tally.repeated_pairs(@plan)
  live shown = @plan.courses.first_where(it => Int(it.id) == @asked_for)
    else @plan.courses.first_where(it => it.id == board.own_course)
    else @plan.courses.first()

  course = @shown else return

  <div class="stack seating">
    <tabs.Tabs
      id="courses"
      class="courses"
      aria-label="Courses"
      items={@plan.courses.map(it => it.id)}
      selected={course.id}
      on.select={@asked_for = Int(value)}
    >
      view label(id) {
        if @plan.course(id) is some(listed) {
          <CourseLabel board={board} course={listed} repeated={@repeated}/>
        }
      }
    </tabs.Tabs>
    <tabs.Panel id="courses">
      <CourseFloor key={Int(course.id)} board={@moved_board} course={course} repeated={@repeated}/>
    </tabs.Panel>
  </div>
}

view CourseLabel(board: Board, course: Course, repeated: [Pair]) {
  live pair_count = repeated.count(it => tally.are_together(course.seating, it.first, it.second))

  <span class="course-label">
    <span class="course-name">{course.name}</span>
    <span class="host" class.own={board.own_course == course.id}>
      if board.own_course == course.id {
        "Your course"
      } else {
        {board.hosts.get(course.id)?.name else "No host yet"}
      }
    </span>
    <span class="progress">
      "{course.seating.seats.size} of {board.plan.expected_at(course).size} seated"
      if @pair_count > 0 {
        <span class="danger">" · {@pair_count.with_noun("repeated pair", "repeated pairs")}"</span>
      }
    </span>
  </span>
}
