// Seats the guests who are still waiting, and leaves everyone else where their host put them.
import ./outlook { Goal, Outlook }
import ./plan { Course, Plan }
import ./seating { GuestId, Seat, Seating }
import ./trading { only_moves, with_tables_traded }

// Fills one seat at a time with whoever knows the fewest there, and then swaps the newcomers for as
// long as that helps. Stays are left until the repeats are as low as they'll go, so that they
// never cost one. The result is good, but may not be the best possible.
pub fn seat_the_rest(plan: Plan, course: Course) -> Seating {
  claim every guest, seat in course.seating.seats { result.seats.get(guest) == seat }

  newcomers = plan.waiting(course.seating)
  var outlook = Outlook(plan, course), waiting = copy newcomers
  for seat in seats_to_fill(plan, course.seating, waiting.size) {
    invariant only_moves(newcomers, course.seating, outlook.seating)
    invariant every next in waiting { newcomers.has(next) }

    guest = copy (waiting.min_by(it => outlook.known(it, seat.table_id)) else break)
    waiting.retain(it => it != guest)
    outlook.move(guest, seat)
  }

  swap_while_it_helps(edit outlook, newcomers, :repeats_alone)
  traded = with_tables_traded(outlook, plan, newcomers)
  outlook = Outlook(plan, Course { ..course, seating: traded })
  swap_while_it_helps(edit outlook, newcomers, :repeats_then_stays)
  outlook.seating
}

fn swap_while_it_helps(edit outlook: Outlook, newcomers: [GuestId], goal: Goal) {
  claim only_moves(newcomers, old outlook.seating, outlook.seating)

  while outlook.best_swap(newcomers, goal) is some(swap) {
    outlook.move(swap.pair.first, copy outlook.seating.seats[swap.pair.second])
  }
}

data OpenTable { seat_count: Int, free: List<Seat> }

fn OpenTable.is_unused(self) -> Bool { @free.size == @seat_count }
fn OpenTable.seated(self) -> Int { @seat_count - @free.size }

spec fn are_free(seats: [Seat], seating: Seating) -> Bool {
  every seat in seats { seating.guest_in(seat) is none }
}

// Sitting alone never makes a repeat, so the tables are chosen first, without counting any. Another
// is opened only when those in use are too few, and then the emptiest gets each next guest.
fn seats_to_fill(plan: Plan, seating: Seating, count: Int) -> List<Seat> {
  claim are_free(result, seating)

  tables = plan.tables.map((id, saved) => OpenTable {
    seat_count: saved.seat_count,
    free: plan.seats_at(id).filter(seat => seating.guest_in(seat) is none),
  })

  var in_use = tables.filter(it => not it.is_unused())
  for spare in tables.filter(it => it.is_unused()) {
    invariant every open in in_use { are_free(open.free, seating) }

    if in_use.sum(it => it.free.size) < count { in_use.push(spare) }
  }

  var chosen = List<Seat>()
  while chosen.size < count {
    invariant are_free(chosen, seating)
    invariant every open in in_use { are_free(open.free, seating) }

    in_use.retain(it => not it.free.is_empty())
    if in_use.is_empty() { break }
    in_use.sort_by(it => it.seated())
    chosen.push(in_use[0].free.remove(0))
  }

  chosen
}
