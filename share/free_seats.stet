// Finds the seats that are empty in a course.
import ./plan { Plan }
import ./seating { Seat, Seating, TableId }

pub spec fn is_free(seat: Seat, plan: Plan, seating: Seating) -> Bool {
  plan.has_seat(seat) and not seating.is_taken(seat)
}

pub fn all_free(plan: Plan, seating: Seating) -> List<Seat> {
  claim every seat: Seat { result.has(seat) == is_free(seat, plan, seating) }

  plan.seats().filter(seat => seating.guest_in(seat) is none)
}

pub fn tables_in_use(seating: Seating) -> Set<TableId> {
  Set.of(seating.seats.map((_, seat) => seat.table_id))
}

pub fn free_at_tables_in_use(plan: Plan, seating: Seating) -> List<Seat> {
  claim every seat in result { is_free(seat, plan, seating) }

  in_use = tables_in_use(seating)
  plan.seats().filter(seat => in_use.has(seat.table_id) and seating.guest_in(seat) is none)
}

// A table, and its seats that are still to be given out.
pub data Space { seat_count: Int, free: List<Seat> }

pub fn Space.seated(self) -> Int { @seat_count - @free.size }

pub spec fn free_count(tables: [Space]) -> Int { tables.sum(it => it.free.size) }

pub spec fn times_offered(tables: [Space], seat: Seat) -> Int {
  tables.sum(it => it.free.count_of(seat))
}

// Whether these have only seats that are free, and none of them twice.
pub spec fn offer_only_free(tables: [Space], plan: Plan, seating: Seating) -> Bool {
  every seat: Seat {
    times_offered(tables, seat) <= Int(is_free(seat, plan, seating))
  }
}

// Whether they have every seat that's free, just once.
pub spec fn offer_all_free(tables: [Space], plan: Plan, seating: Seating) -> Bool {
  every seat: Seat {
    times_offered(tables, seat) == Int(is_free(seat, plan, seating))
  }
}

// Every table in the room, in the order that they were added.
pub fn space_by_table(plan: Plan, seating: Seating) -> List<Space> {
  claim offer_all_free(result, plan, seating)

  var tables = List<Space>()
  table_ids = plan.tables.keys()
  for at, id in table_ids {
    invariant every seat: Seat {
      times_offered(tables, seat)
        == Int(table_ids[..at].has(seat.table_id) and is_free(seat, plan, seating))
    }

    tables.push(Space { seat_count: plan.tables[id].seat_count, free: free_at(plan, seating, id) })
  }

  tables
}

fn free_at(plan: Plan, seating: Seating, table_id: TableId) -> List<Seat> {
  claim every seat: Seat {
    result.count_of(seat) == Int(seat.table_id == table_id and is_free(seat, plan, seating))
  } by {
    prove result.all_distinct(it => it)
    prove result.has(seat) == (seat.table_id == table_id and is_free(seat, plan, seating))
    distinct_is_once_each(result, seat)
  }

  plan.seats_at(table_id).filter(seat => seating.guest_in(seat) is none)
}

proof fn distinct_is_once_each(seats: [Seat], seat: Seat) {
  require seats.all_distinct(it => it)
  claim seats.count_of(seat) == Int(seats.has(seat))
}
