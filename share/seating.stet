// Who sits where during one course.

pub type GuestId = distinct Int
pub type TableId = distinct Int

// The page tries every possible swap after each move, and stays quick up to this size.
pub const max_guests = 200

// Two guests, who may be either way round. So compare with `is_of`, and not with `==`.
pub data Pair { first: GuestId, second: GuestId }

pub fn Pair.is_of(self, a: GuestId, b: GuestId) -> Bool {
  (@first == a and @second == b) or (@first == b and @second == a)
}

// A table's seats are numbered from 1.
pub data Seat { table_id: TableId, number: Int }

// A guest is a key of the map, so nobody can have two seats.
pub data Seating { seats: Map<GuestId, Seat> = Map() }
  where has_no_shared_seat(seats), "Two guests can't share a seat."

fn has_no_shared_seat(seats: Map<GuestId, Seat>) -> Bool {
  seats.all((guest, seat) => seats.all((other, theirs) => guest == other or seat != theirs))
}

pub fn Seating.checked(seats: Map<GuestId, Seat>) -> Seating? {
  if has_no_shared_seat(seats) { Seating { seats } } else { none }
}

// For code that works out the seats itself. It has to prove that none is shared.
pub fn Seating.unshared(take seats: Map<GuestId, Seat>) -> Seating {
  proved require has_no_shared_seat(seats)

  Seating { seats }
}

pub fn Seating.seat_of(self, guest: GuestId) -> Seat? { @seats.get(guest) }

pub fn Seating.table_of(self, guest: GuestId) -> TableId? { @seats.get(guest)?.table_id }

pub spec fn Seating.is_taken(self, seat: Seat) -> Bool {
  any _, taken in @seats { taken == seat }
}

pub fn Seating.guest_in(self, seat: Seat) -> GuestId? {
  claim if result is some(guest) {
    @seats.get(guest) == seat
  } else {
    every _, taken in @seats { taken != seat }
  }

  for guest, taken in @seats {
    if taken == seat { return guest }
  }

  none
}

// In the order of their seats.
pub fn Seating.guests_at(self, table_id: TableId) -> List<GuestId> {
  claim every guest: GuestId { result.has(guest) == (@table_of(guest) == table_id) }
  claim result.all_distinct(it => it)

  @seats
    .filter_map((guest, seat) => if seat.table_id == table_id { guest } else { none })
    .sorted_by(guest => @seats[guest].number)
}

// Puts a guest in a seat. Whoever was there gets the seat that the guest left, if there was one.
pub fn Seating.with_guest_in(self, guest: GuestId, seat: Seat) -> Seating {
  claim result.seat_of(guest) == seat
  claim every other: GuestId {
    if other != guest {
      result.seat_of(other)
        == if @seat_of(other) == seat { @seat_of(guest) } else { @seat_of(other) }
    }
  }

  claim never panics

  var seats = copy @seats
  if @guest_in(seat) is some(displaced) {
    if @seat_of(guest) is some(left) {
      seats[displaced] = left
    } else {
      seats.swap_remove(displaced)
    }
  }

  seats[guest] = seat
  Seating { seats }
}

pub fn Seating.without(self, guest: GuestId) -> Seating {
  claim result.seat_of(guest) is none
  claim every other: GuestId { other == guest or result.seat_of(other) == @seat_of(other) }
  claim never panics

  Seating { seats: @seats.filter((other, _) => other != guest) }
}

pub fn Seating.without_seats_after(self, table_id: TableId, last: Int) -> Seating {
  claim every guest: GuestId {
    result.seat_of(guest)
      == if @seat_of(guest) is some(seat) and seat.table_id == table_id and seat.number > last {
        none
      } else {
        @seat_of(guest)
      }
  }

  claim never panics

  Seating { seats: @seats.filter((_, seat) => seat.table_id != table_id or seat.number <= last) }
}

// Whether two seated guests have traded seats, and nobody else has moved.
pub spec fn Seating.is_swap_of(self, before: Seating, a: GuestId, b: GuestId) -> Bool {
  before.seats.has(a)
    and before.seats.has(b)
    and @seats.get(a) == before.seats.get(b)
    and @seats.get(b) == before.seats.get(a)
    and every other: GuestId {
      other == a or other == b or @seats.get(other) == before.seats.get(other)
    }
}

pub spec fn Seating.is_empty_after(self, table_id: TableId, last: Int) -> Bool {
  every _, seat in @seats { seat.table_id != table_id or seat.number <= last }
}
