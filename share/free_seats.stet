// Which of the empty seats "Seat them for me" gives out.
import ./plan { Plan }
import ./seating { Seat, Seating, TableId }

// Whether these are all different, and each exists and is empty.
pub spec fn are_free(seats: [Seat], plan: Plan, seating: Seating) -> Bool {
  seats.all_distinct(it => it) and every seat in seats { is_free(seat, plan, seating) }
}

pub spec fn is_free(seat: Seat, plan: Plan, seating: Seating) -> Bool {
  plan.has_seat(seat) and not seating.is_taken(seat)
}

data OpenTable { seat_count: Int, free: List<Seat> }

fn OpenTable.is_unused(self) -> Bool { @free.size == @seat_count }
fn OpenTable.seated(self) -> Int { @seat_count - @free.size }

spec fn times_offered(tables: [OpenTable], seat: Seat) -> Int {
  tables.sum(it => it.free.count_of(seat))
}

// Sitting alone never makes a repeat, so the tables are chosen first, without counting any. Another
// is opened only when those in use are too few, and then the emptiest gets each next guest.
// `extra` is how many more to open all the same.
pub fn seats_to_fill(plan: Plan, seating: Seating, count: Int, extra: Int) -> List<Seat> {
  claim are_free(result, plan, seating)
  claim result.size >= count or every seat: Seat {
    if is_free(seat, plan, seating) { result.has(seat) }
  }

  chosen = emptiest_first(tables_to_use(open_tables(plan, seating), count, extra), count)
  prove every seat: Seat { chosen.count_of(seat) <= Int(is_free(seat, plan, seating)) }
  proof once_each_is_distinct(chosen)
  chosen
}

// How many seats would be free without the last table that's opened for this many guests, if any
// is.
pub fn room_without_last_table(plan: Plan, seating: Seating, count: Int) -> Int? {
  tables = tables_to_use(open_tables(plan, seating), count, 0)
  last = try tables.last()
  if last.is_unused() { tables.sum(it => it.free.size) - last.free.size } else { none }
}

pub fn all_free(plan: Plan, seating: Seating) -> List<Seat> {
  claim every seat: Seat { result.has(seat) == is_free(seat, plan, seating) }

  plan.seats().filter(seat => seating.guest_in(seat) is none)
}

pub fn tables_in_use(seating: Seating) -> Set<TableId> {
  Set.of(seating.seats.map((_, seat) => seat.table_id))
}

pub fn free_at_tables_in_use(plan: Plan, seating: Seating) -> List<Seat> {
  claim every seat in result { is_free(seat, plan, seating) }

  in_use = tables_in_use(seating)
  plan.seats().filter(seat => in_use.has(seat.table_id) and seating.guest_in(seat) is none)
}

fn open_tables(plan: Plan, seating: Seating) -> List<OpenTable> {
  claim every seat: Seat {
    times_offered(result, seat) == Int(is_free(seat, plan, seating))
  }

  var tables = List<OpenTable>()
  table_ids = plan.tables.keys()
  for at, id in table_ids {
    invariant every seat: Seat {
      times_offered(tables, seat)
        == Int(table_ids[..at].has(seat.table_id) and is_free(seat, plan, seating))
    }

    tables.push(OpenTable {
      seat_count: plan.tables[id].seat_count,
      free: free_at(plan, seating, id),
    })
  }

  tables
}

fn free_at(plan: Plan, seating: Seating, table_id: TableId) -> List<Seat> {
  claim every seat: Seat {
    result.count_of(seat) == Int(seat.table_id == table_id and is_free(seat, plan, seating))
  } by {
    prove result.all_distinct(it => it)
    prove result.has(seat) == (seat.table_id == table_id and is_free(seat, plan, seating))
    distinct_is_once_each(result, seat)
  }

  plan.seats_at(table_id).filter(seat => seating.guest_in(seat) is none)
}

fn tables_to_use(tables: [OpenTable], count: Int, extra: Int) -> List<OpenTable> {
  claim every seat: Seat { times_offered(result, seat) <= times_offered(tables, seat) }
  claim result.sum(it => it.free.size) >= count
    or every seat: Seat { times_offered(result, seat) == times_offered(tables, seat) }

  var in_use = tables.filter(it => not it.is_unused()), extra_opened = 0
  spares = tables.filter(it => it.is_unused())
  for at, spare in spares {
    invariant every seat: Seat {
      times_offered(in_use, seat) + times_offered(spares[at..], seat) == times_offered(tables, seat)
    }

    if in_use.sum(it => it.free.size) >= count {
      if extra_opened >= extra { break }
      extra_opened += 1
    }

    in_use.push(spare)
  }

  in_use
}

fn emptiest_first(take tables: List<OpenTable>, count: Int) -> List<Seat> {
  claim every seat: Seat { result.count_of(seat) <= times_offered(old tables, seat) }
  claim result.size >= count
    or ((old tables).sum(it => it.free.size) < count
      and every seat: Seat { result.count_of(seat) == times_offered(old tables, seat) })

  var chosen = List<Seat>()
  while chosen.size < count {
    invariant every seat: Seat {
      chosen.count_of(seat) + times_offered(tables, seat) == times_offered(old tables, seat)
    }

    invariant chosen.size + tables.sum(it => it.free.size) == (old tables).sum(it => it.free.size)

    tables.retain(it => not it.free.is_empty())
    if tables.is_empty() { break }
    tables.sort_by(it => it.seated())
    chosen.push(tables[0].free.remove(0))
  }

  chosen
}

proof fn once_each_is_distinct(seats: [Seat]) {
  require every seat: Seat { seats.count_of(seat) <= 1 }
  claim seats.all_distinct(it => it)
}

proof fn distinct_is_once_each(seats: [Seat], seat: Seat) {
  require seats.all_distinct(it => it)
  claim seats.count_of(seat) == Int(seats.has(seat))
}
