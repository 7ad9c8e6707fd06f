// Seats the guests who are still waiting, and leaves everyone else where their host put them.
import ./outlook { Outlook }
import ./plan { Course, Plan }
import ./seating { Seat, Seating }

// Fills one seat at a time with whoever knows the fewest there, and then swaps the newcomers for as
// long as that helps. The result is good, but may not be the best possible.
pub fn seat_the_rest(plan: Plan, course: Course) -> Seating {
  newcomers = plan.waiting(course.seating)
  var outlook = Outlook(plan, course), waiting = copy newcomers
  for seat in seats_to_fill(plan, course.seating, waiting.size) {
    guest = copy (waiting.min_by(it => outlook.known(it, seat.table_id)) else break)
    waiting.retain(it => it != guest)
    outlook.move(guest, seat)
  }

  while outlook.best_swap(newcomers) is some(swap) {
    outlook.move(swap.pair.first, copy outlook.seating.seats[swap.pair.second])
  }

  outlook.seating
}

data OpenTable { seat_count: Int, free: List<Seat> }

fn OpenTable.is_unused(self) -> Bool { @free.size == @seat_count }
fn OpenTable.seated(self) -> Int { @seat_count - @free.size }

// Sitting alone never makes a repeat, so the tables are chosen first, without counting any. Another
// is opened only when those in use are too few, and then the emptiest gets each next guest.
fn seats_to_fill(plan: Plan, seating: Seating, count: Int) -> List<Seat> {
  tables = plan.tables.map((id, saved) => OpenTable {
    seat_count: saved.seat_count,
    free: plan.seats_at(id).filter(seat => seating.guest_in(seat) is none),
  })

  var in_use = tables.filter(it => not it.is_unused())
  for spare in tables.filter(it => it.is_unused()) {
    if in_use.sum(it => it.free.size) < count { in_use.push(spare) }
  }

  var chosen = List<Seat>()
  while chosen.size < count {
    in_use.retain(it => not it.free.is_empty())
    if in_use.is_empty() { break }
    in_use.sort_by(it => it.seated())
    chosen.push(in_use[0].free.remove(0))
  }

  chosen
}
