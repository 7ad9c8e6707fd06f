// Dealing is giving each newcomer a first seat, at tables that spare_tables.stet has chosen.
import ./free_seats { free_count, is_free, offer_all_free, offer_only_free, Space, times_offered }
import ./making_room { can_seat, seat_at_table_in_use }
import ./outlook { move_keeps_apart, Outlook }
import ./plan { Plan }
import ./seating { GuestId, Seat, Seating }
import ./trading { only_moves }

pub spec fn can_deal(start: Outlook, plan: Plan, newcomers: [GuestId]) -> Bool {
  can_seat(start, plan, newcomers)
    and every guest in newcomers { not start.seating.seats.has(guest) }
}

// Shares the newcomers out evenly among these tables. Any who don't fit are left waiting.
pub fn deal(start: Outlook, plan: Plan, newcomers: [GuestId], tables: [Space]) -> Outlook {
  proved require can_deal(start, plan, newcomers), offer_only_free(tables, plan, start.seating)
  claim only_moves(newcomers, start.seating, result.seating)
  claim result.carries_on_from(start)

  var outlook = copy start
  seat_in_turn(edit outlook, newcomers, seats_to_fill(start, tables, newcomers.size))
  while seat_at_table_in_use(edit outlook, plan, newcomers) {
    invariant only_moves(newcomers, start.seating, outlook.seating)
    invariant outlook.carries_on_from(start)
  }

  outlook
}

// Whether these are all different, and each exists and is empty.
spec fn are_free(seats: [Seat], plan: Plan, seating: Seating) -> Bool {
  seats.all_distinct(it => it) and every seat in seats { is_free(seat, plan, seating) }
}

fn seats_to_fill(start: Outlook, tables: [Space], count: Int) -> List<Seat> {
  proved require offer_only_free(tables, start.plan, start.seating)
  claim are_free(result, start.plan, start.seating)
  claim if free_count(tables) >= count or offer_all_free(tables, start.plan, start.seating) {
    result.size >= count or every seat: Seat {
      if is_free(seat, start.plan, start.seating) { result.has(seat) }
    }
  }

  chosen = emptiest_first(tables, count)
  prove every seat: Seat {
    chosen.count_of(seat) <= Int(is_free(seat, start.plan, start.seating))
  }

  proof once_each_is_distinct(chosen)
  chosen
}

// Picks up to `count` seats, each from the table that then has the fewest guests.
fn emptiest_first(take tables: List<Space>, count: Int) -> List<Seat> {
  claim every seat: Seat { result.count_of(seat) <= times_offered(old tables, seat) }
  claim result.size >= count
    or (free_count(old tables) < count
      and every seat: Seat { result.count_of(seat) == times_offered(old tables, seat) })

  var chosen = List<Seat>()
  while chosen.size < count {
    invariant every seat: Seat {
      chosen.count_of(seat) + times_offered(tables, seat) == times_offered(old tables, seat)
    }

    invariant chosen.size + free_count(tables) == free_count(old tables)

    tables.retain(it => not it.free.is_empty())
    if tables.is_empty() { break }
    tables.sort_by(it => it.seated())
    chosen.push(tables[0].free.remove(0))
  }

  chosen
}

// Each seat goes to whoever would make the fewest repeats there, of those who may join that table.
fn seat_in_turn(edit outlook: Outlook, newcomers: [GuestId], seats: [Seat]) {
  proved require are_free(seats, outlook.plan, outlook.seating)
  proved require every guest in newcomers {
    outlook.plan.guests.has(guest) and not outlook.seating.seats.has(guest)
  }

  claim only_moves(newcomers, old outlook.seating, outlook.seating)
  claim outlook.carries_on_from(old outlook)

  var waiting: List<GuestId> = newcomers
  for at, seat in seats {
    invariant only_moves(newcomers, old outlook.seating, outlook.seating)
    invariant outlook.carries_on_from(old outlook)
    invariant every it in waiting { newcomers.has(it) and not outlook.seating.seats.has(it) }
    invariant every it: Seat {
      if outlook.seating.is_taken(it) { (old outlook.seating).is_taken(it) or seats[..at].has(it) }
    }

    welcome = waiting.filter(it => outlook.may_join(it, seat.table_id))
    guest = copy (welcome.min_by(it => outlook.repeats.count_at(it, seat.table_id)) else continue)
    waiting.retain(it => it != guest)
    spec before = outlook.seating
    prove not before.is_taken(seat) and not before.seats.has(guest)
    proof if outlook.plan.keeps_apart(before) {
      move_keeps_apart(outlook.plan, before, guest, seat)
    }

    outlook.move(guest, seat)
    proof one_more_seat_is_taken(before, outlook.seating, guest, seat)
  }
}

proof fn once_each_is_distinct(seats: [Seat]) {
  require every seat: Seat { seats.count_of(seat) <= 1 }
  claim seats.all_distinct(it => it)
}

proof fn one_more_seat_is_taken(before: Seating, after: Seating, guest: GuestId, seat: Seat) {
  require not before.seats.has(guest), after.seats.get(guest) == seat
  require every other: GuestId {
    other == guest or after.seats.get(other) == before.seats.get(other)
  }

  claim every it: Seat { after.is_taken(it) == (it == seat or before.is_taken(it)) }
}
