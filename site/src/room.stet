// What the views of one course's seating share.
import ../../share/outlook { Outlook }
import ../../share/plan { Course, Plan }
import ../../share/seating { GuestId }
import ../../share/tally

pub helper room(shown_plan: Plan, shown_course: Course) {
  var picked: GuestId? = none

  pub live plan = shown_plan
  pub live course = shown_course
  pub live outlook = Outlook(@plan, @course)
  pub live tallies = Map.of(@plan.guests.keys(), id => (id, tally.of_guest(@plan, id)))
  pub live waiting = @plan.guests.keys().filter(id => @course.seating.seat_of(id) is none)

  // The guest who was clicked, unless the organizer has since removed them.
  pub live chosen: GuestId? = if @picked is some(id) and @plan.guests.has(id) { id } else { none }

  pub fn choose(guest: GuestId?) { @picked = guest }
}
