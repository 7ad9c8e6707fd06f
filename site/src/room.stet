// What the views of one course's seating share, and how they change it.
import extra/sortable/dragging
import extra/undo
import widgets/toasts
import ../../share/pair_sets { has_pair, who_know_each_other }
import ../../share/outlook { Outlook, Swap }
import ../../share/plan { Course, CourseId }
import ../../share/seating { GuestId, Seat, Seating }
import ../../share/tally
import ../../src/dinners { Board }
import ../../src/seats
import ./dragged_guest { seat_under }

type History = undo.History<Seating>

// A seating that the host has asked for, with the steps that lead back and on from it.
data Trail { dinner_id: Text, course_id: CourseId, seating: Seating, history: History }

// Any save may fail, so each has a trail of its own, after the one that it began from. These
// outlast a room, so that a host can look at another course and still undo.
var trails = List<Trail>()

pub helper room(shown_board: Board, shown_course: Course) {
  var picked: GuestId? = none

  pub live board = shown_board
  pub live plan = shown_board.plan
  pub live course = shown_course
  pub live may_arrange = @board.arrangeable.has(@course.id)
  pub live outlook = Outlook(@plan, @course)
  pub live suggestion: Swap? = if @may_arrange { @outlook.suggestion(@plan) } else { none }
  pub live tallies = Map.of(@plan.guests.keys(), id => (id, tally.of_guest(@plan, id)))
  live known_pairs = who_know_each_other(@plan)
  pub live waiting = @plan.waiting(@course)

  // The guest who was clicked, unless the organizer has since removed them.
  pub live chosen: GuestId? = if @picked is some(id) and @plan.guests.has(id) { id } else { none }
  pub live mover: GuestId? = if @chosen is some(id) and may_move(id) { id } else { none }

  // No trail fits once anyone else has changed the course. Going back would undo their work too.
  live history: History = @trails.last_where(it => {
    it.dinner_id == @board.id and it.course_id == @course.id and it.seating == @course.seating
  })?.history else History.new(max_steps: 100)

  pub live can_undo = @history.can_undo()
  pub live can_redo = @history.can_redo()

  pub live drag =
    dragging.drag<GuestId>(on.lift: @picked = value, on.drop: drop(), on.cancel: @picked = none)

  pub fn know_each_other(a: GuestId, b: GuestId) -> Bool { has_pair(@known_pairs, a, b) }

  // How many of the others at a guest's table they know.
  pub fn reunions_at_table(guest: GuestId) -> Int {
    @known_pairs.get(guest)?.count(other => tally.are_together(@course.seating, guest, other))
      else 0
  }

  pub fn may_move(guest: GuestId) -> Bool { @may_arrange and not @plan.is_pinned(guest) }

  pub fn choose(guest: GuestId?) { @picked = guest }

  pub fn move_to(seat: Seat) {
    guest = @chosen else return toasts.show("Choose a guest first, and then their seat.")
    if @plan.is_pinned(guest) {
      return toasts.show(@plan.pinned_notice(guest), kind: :warning)
    }

    if @course.away.has(guest) {
      return toasts.show(@plan.away_notice(@course, guest), kind: :warning)
    }

    if @plan.pins.guest_in(seat) is some(pinned) {
      return toasts.show(@plan.pinned_notice(pinned), kind: :warning)
    }

    wanted = @course.seating.with_guest_in(guest, seat)
    if @plan.pair_not_kept_apart(wanted) is some(pair) {
      return toasts.show(@plan.apart_notice(pair), kind: :warning)
    }

    arrange(wanted)
    Window.focus("guest-{Int(guest)}")
  }

  fn drop() {
    if seat_under(@plan, @drag.pointer) is some(seat) { move_to(seat) }
    @picked = none
  }

  // The screen shows the new seating at once, and goes back if the server refuses it.
  pub fn arrange(wanted: Seating) {
    @picked = none
    if wanted == @course.seating { return }
    remember_step_to(wanted)
    save(wanted)
  }

  pub fn accept(swap: Swap) {
    @picked = none
    wanted = swap.made_in(@course.seating)
    remember_step_to(wanted)
    await Server.seats.improve(
      @board.id,
      @course.id,
      copy @course.seating.seats,
      copy wanted.seats,
      aim: swap.aim(),
    )
  }

  pub fn undo_change() {
    var steps = copy @history, seating = copy @course.seating
    if steps.undo(edit seating) { return_to(seating, steps) }
  }

  pub fn redo_change() {
    var steps = copy @history, seating = copy @course.seating
    if steps.redo(edit seating) { return_to(seating, steps) }
  }

  // The organizer may have changed the rest of the plan since, without touching this course.
  fn return_to(earlier: Seating, steps: History) {
    wanted = @plan.brought_up_to_date(@course, earlier)
    remember(wanted, steps)
    save(wanted)
  }

  fn remember_step_to(wanted: Seating) {
    var steps = copy @history
    steps.record(@course.seating)
    remember(wanted, steps)
  }

  fn remember(wanted: Seating, steps: History) {
    is_settled = Server.seats.arrange.pending.is_empty() and Server.seats.improve.pending.is_empty()
    if is_settled { @trails = [trail_at(@course.seating, @history)] }
    @trails.push(trail_at(wanted, steps))
  }

  fn trail_at(seating: Seating, steps: History) -> Trail {
    Trail { dinner_id: @board.id, course_id: @course.id, seating, history: steps }
  }

  fn save(wanted: Seating) {
    Server.seats.arrange(@board.id, @course.id, @course.seating.seats, copy wanted.seats)
  }
}
