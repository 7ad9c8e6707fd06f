// How the organizer marks a guest as away, from the list of guests or from the seating plan.
import editing { Draft }
import icons
import ../../share/plan { Course, CourseId }
import ../../share/seating { GuestId }
import ../../src/away
import ../../src/dinners { Board }
import ./layout { FormButtons, IconButton, TitledDialog }

pub view AwayButton(board: Board, guest: GuestId) {
  live name = board.plan.guest_name(guest)
  var is_open = false

  <IconButton icon={icons.user_x} label="Say when {@name} is away" on.click={@is_open = true}/>
  if @is_open {
    <TitledDialog title="When is {@name} away?" on.close={@is_open = false}>
      <AwayForm board={board} guest={guest} on.close={@is_open = false}/>
    </TitledDialog>
  }
}

view AwayForm(board: Board, guest: GuestId, on.close) {
  live plan = board.plan
  var draft = Draft.of(board.plan.missed_by(guest))
  live missed = @draft.value() else Set<CourseId>()

  fn tick(course_id: CourseId, is_away: Bool) {
    others = @missed.filter(it => it != course_id)
    @draft.set(if is_away { others.union(Set.of([course_id])) } else { others })
  }

  // A course that has been removed has no box, so it couldn't be unticked by hand.
  task drop_removed_courses {
    restart on @plan.courses.map(it => it.id)

    if not @missed.all(it => @plan.has_course(it)) {
      @draft.set(@missed.filter(it => @plan.has_course(it)))
    }
  }

  <form
    class="away-form"
    edits={edit @draft}
    key={Int(guest)}
    on.submit={
      await Server.away.set_courses(board.id, guest, form)
      on.close()
    }
  >
    <p class="muted">
      "They give up their seat in each course that you tick, even if it has a host. "
      "If you take that back, they wait for a new one."
    </p>
    <fieldset>
      <legend>"Away for"</legend>
      for course in @plan.courses {
        <label>
          <input
            type="checkbox"
            checked={@missed.has(course.id)}
            on.change={tick(course.id, checked)}
          />
          {course.name}
        </label>
      }
    </fieldset>
    <div role="status">
      <Losses board={board} guest={guest} missed={@plan.courses.filter(it => @missed.has(it.id))}/>
    </div>
    <FormButtons submit="Save" on.cancel={on.close()}/>
  </form>
}

// The seats that saving would cost the guest.
view Losses(board: Board, guest: GuestId, missed: [Course]) {
  if board.plan.is_pinned(guest) {
    <p class="alert warning">
      "{board.plan.pinned_notice(guest)} To miss a course, they have to be unpinned."
    </p>
    return
  }

  if not missed.any(it => it.seating.seats.has(guest)) { return }

  <p>"{board.plan.guest_name(guest)} would give up their seat in:"</p>
  <ul>
    for course in missed {
      seat = course.seating.seat_of(guest) else continue
      <li>
        <strong>{course.name}</strong>
        if board.hosts.get(course.id) is some(host) { ", hosted by {host.name}" }
        " " <span class="muted">"({board.plan.seat_name(seat)})"</span>
      </li>
    }
  </ul>
}
