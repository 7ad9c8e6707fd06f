// Seats the guests who are still waiting, and leaves everyone else where their host put them.
import ./outlook { Goal, Outlook }
import ./plan { Course, Plan }
import ./seating { GuestId, Seat, Seating, TableId }

// Fills one seat at a time with whoever knows the fewest there, and then swaps the newcomers for as
// long as that helps. Stays are left until the repeats are as low as they'll go, so that they
// never cost one. The result is good, but may not be the best possible.
pub fn seat_the_rest(plan: Plan, course: Course) -> Seating {
  claim every guest, seat in course.seating.seats { result.seats.get(guest) == seat }

  newcomers = plan.waiting(course.seating)
  var outlook = Outlook(plan, course), waiting = copy newcomers
  for seat in seats_to_fill(plan, course.seating, waiting.size) {
    invariant only_moves(newcomers, course.seating, outlook.seating)
    invariant every next in waiting { newcomers.has(next) }

    guest = copy (waiting.min_by(it => outlook.known(it, seat.table_id)) else break)
    waiting.retain(it => it != guest)
    outlook.move(guest, seat)
  }

  swap_while_it_helps(edit outlook, newcomers, :repeats_alone)
  traded = with_tables_traded(outlook, plan, newcomers)
  outlook = Outlook(plan, Course { ..course, seating: traded })
  swap_while_it_helps(edit outlook, newcomers, :repeats_then_stays)
  outlook.seating
}

spec fn only_moves(guests: [GuestId], before: Seating, after: Seating) -> Bool {
  every guest: GuestId {
    guests.has(guest) or after.seat_of(guest) == before.seat_of(guest)
  }
}

fn swap_while_it_helps(edit outlook: Outlook, newcomers: [GuestId], goal: Goal) {
  claim only_moves(newcomers, old outlook.seating, outlook.seating)

  while outlook.best_swap(newcomers, goal) is some(swap) {
    outlook.move(swap.pair.first, copy outlook.seating.seats[swap.pair.second])
  }
}

// Everyone who is at one table.
data Company { guests: List<GuestId>, table_id: TableId }

fn Company.is_among(self, guests: [GuestId]) -> Bool { @guests.all(it => guests.has(it)) }

// Two whole tables of newcomers can trade places, and everyone keeps their neighbors. That saves
// stays where any swap of two guests would add a repeat.
fn with_tables_traded(outlook: Outlook, plan: Plan, newcomers: [GuestId]) -> Seating {
  claim only_moves(newcomers, outlook.seating, result)

  var companies = plan.tables.keys()
    .map(table_id => Company { guests: outlook.seating.guests_at(table_id), table_id })
    .filter(it => not it.guests.is_empty() and it.is_among(newcomers))

  var has_traded = true
  while has_traded {
    invariant every company in companies { company.is_among(newcomers) }

    has_traded = false
    for a in 0..companies.size {
      invariant every company in companies { company.is_among(newcomers) }

      for b in 0..a {
        invariant every company in companies { company.is_among(newcomers) }

        if not should_trade(outlook, plan, companies[a], companies[b]) { continue }
        (companies[a].table_id, companies[b].table_id) =
          (companies[b].table_id, companies[a].table_id)
        has_traded = true
      }
    }
  }

  var seats = copy outlook.seating.seats
  for company in companies {
    invariant every other: GuestId {
      newcomers.has(other) or seats.get(other) == outlook.seating.seat_of(other)
    }

    for at, guest in company.guests {
      invariant every other: GuestId {
        newcomers.has(other) or seats.get(other) == outlook.seating.seat_of(other)
      }

      seats[guest] = Seat { table_id: company.table_id, number: at + 1 }
    }
  }

  Seating { seats }
}

fn should_trade(outlook: Outlook, plan: Plan, a: Company, b: Company) -> Bool {
  saved = a.guests.sum(guest => outlook.stays_saved(guest, a.table_id, b.table_id))
    + b.guests.sum(guest => outlook.stays_saved(guest, b.table_id, a.table_id))

  saved > 0
    and a.guests.size <= plan.tables[b.table_id].seat_count
    and b.guests.size <= plan.tables[a.table_id].seat_count
}

data OpenTable { seat_count: Int, free: List<Seat> }

fn OpenTable.is_unused(self) -> Bool { @free.size == @seat_count }
fn OpenTable.seated(self) -> Int { @seat_count - @free.size }

spec fn are_free(seats: [Seat], seating: Seating) -> Bool {
  every seat in seats { seating.guest_in(seat) is none }
}

// Sitting alone never makes a repeat, so the tables are chosen first, without counting any. Another
// is opened only when those in use are too few, and then the emptiest gets each next guest.
fn seats_to_fill(plan: Plan, seating: Seating, count: Int) -> List<Seat> {
  claim are_free(result, seating)

  tables = plan.tables.map((id, saved) => OpenTable {
    seat_count: saved.seat_count,
    free: plan.seats_at(id).filter(seat => seating.guest_in(seat) is none),
  })

  var in_use = tables.filter(it => not it.is_unused())
  for spare in tables.filter(it => it.is_unused()) {
    invariant every open in in_use { are_free(open.free, seating) }

    if in_use.sum(it => it.free.size) < count { in_use.push(spare) }
  }

  var chosen = List<Seat>()
  while chosen.size < count {
    invariant are_free(chosen, seating)
    invariant every open in in_use { are_free(open.free, seating) }

    in_use.retain(it => not it.free.is_empty())
    if in_use.is_empty() { break }
    in_use.sort_by(it => it.seated())
    chosen.push(in_use[0].free.remove(0))
  }

  chosen
}
