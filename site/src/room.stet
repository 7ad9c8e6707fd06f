// What the views of one course's seating share, and how they change it.
import extra/sortable/dragging
import extra/undo
import widgets/toasts
import ../../share/outlook { Outlook, Swap }
import ../../share/plan { Course, CourseId }
import ../../share/seating { GuestId, Seat, Seating }
import ../../share/tally
import ../../src/dinners { Board }
import ../../src/seats
import ./dragged_guest { seat_under }

data Change { dinner_id: Text, course_id: CourseId, seating: Seating }

// These outlast a room, so that a host can look at another course and still undo.
var history = undo.History<Seating>.new(max_steps: 100)
var latest: Change? = none

pub helper room(shown_board: Board, shown_course: Course) {
  var picked: GuestId? = none

  pub live board = shown_board
  pub live plan = shown_board.plan
  pub live course = shown_course
  pub live may_arrange = @board.arrangeable.has(@course.id)
  pub live outlook = Outlook(@plan, @course)
  pub live suggestion: Swap? = if @may_arrange { @outlook.suggestion(@plan) } else { none }
  pub live tallies = Map.of(@plan.guests.keys(), id => (id, tally.of_guest(@plan, id)))
  pub live waiting = @plan.waiting(@course.seating)

  // The guest who was clicked, unless the organizer has since removed them.
  pub live chosen: GuestId? = if @picked is some(id) and @plan.guests.has(id) { id } else { none }
  pub live mover: GuestId? = if @chosen is some(id) and may_move(id) { id } else { none }

  // Once anyone else has changed the course, going back would undo their work too.
  live is_as_left = @latest == change_to(@course.seating)
  pub live can_undo = @is_as_left and @history.can_undo()
  pub live can_redo = @is_as_left and @history.can_redo()

  pub live drag =
    dragging.drag<GuestId>(on.lift: @picked = value, on.drop: drop(), on.cancel: @picked = none)

  pub fn may_move(guest: GuestId) -> Bool { @may_arrange and not @plan.is_pinned(guest) }

  pub fn choose(guest: GuestId?) { @picked = guest }

  pub fn move_to(seat: Seat) {
    guest = @chosen else return toasts.show("Choose a guest first, and then their seat.")
    if @plan.is_pinned(guest) {
      return toasts.show(@plan.pinned_notice(guest), kind: :warning)
    }

    if @plan.pins.guest_in(seat) is some(pinned) {
      return toasts.show(@plan.pinned_notice(pinned), kind: :warning)
    }

    arrange(@course.seating.with_guest_in(guest, seat))
    Window.focus("guest-{Int(guest)}")
  }

  fn drop() {
    if seat_under(@plan, @drag.pointer) is some(seat) { move_to(seat) }
    @picked = none
  }

  // The screen shows the new seating at once, and goes back if the server refuses it.
  pub fn arrange(wanted: Seating) {
    @picked = none
    if wanted == @course.seating { return }
    remember(@course.seating, wanted)
    save(wanted)
  }

  pub fn accept(swap: Swap) {
    @picked = none
    (was, wanted) = (copy @course.seating, swap.made_in(@course.seating))
    await Server.seats.improve(@board.id, @course.id, copy was.seats, copy wanted.seats)
    remember(was, wanted)
  }

  pub fn undo_change() {
    var seating = copy @course.seating
    if @history.undo(edit seating) { save(seating) }
  }

  pub fn redo_change() {
    var seating = copy @course.seating
    if @history.redo(edit seating) { save(seating) }
  }

  fn remember(was: Seating, wanted: Seating) {
    if @latest != change_to(was) { @history.clear() }
    @history.record(was)
    @latest = change_to(wanted)
  }

  fn save(wanted: Seating) {
    @latest = change_to(wanted)
    Server.seats.arrange(@board.id, @course.id, @course.seating.seats, copy wanted.seats)
  }

  fn change_to(seating: Seating) -> Change {
    Change { dinner_id: @board.id, course_id: @course.id, seating }
  }
}
