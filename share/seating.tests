pub fn seat(table_id: Int, number: Int) -> Seat { Seat { table_id: TableId(table_id), number } }

// In these tests a guest is a letter, and a is guest 1.
pub fn guest(letter: u8) -> GuestId { GuestId(Int(letter) - 96) }

// Reads a sketch such as "ab. cd", which has a word for each table and a dot for an empty seat.
pub fn sketched(sketch: Str) -> Seating {
  var seats = Map<GuestId, Seat>()
  for at, word in sketch.words().list() {
    for place, letter in word.bytes {
      if letter != '.' { seats[guest(letter)] = seat(at + 1, place + 1) }
    }
  }

  Seating { seats }
}

test "a guest who moves to an empty seat leaves their old one" {
  expect sketched("ab c.").with_guest_in(guest('a'), seat(2, 2)) == sketched(".b ca")
}

test "a guest who moves to a taken seat swaps with whoever is there" {
  expect sketched("ab cd").with_guest_in(guest('a'), seat(2, 1)) == sketched("cb ad")
  expect sketched("ab cd").with_guest_in(guest('e'), seat(2, 1)) == sketched("ab ed")
  expect sketched("ab cd").with_guest_in(guest('c'), seat(2, 1)) == sketched("ab cd")
}

test "a guest can be taken out of their seat" {
  expect sketched("ab cd").without(guest('c')) == sketched("ab .d")
}
