// Counts who meets whom. The first time that two guests share a table is a meeting, and each
// further time is a repeat.
import ./plan { Plan }
import ./seating { GuestId, Seating }

pub data Tally { meetings: Int = 0, repeats: Int = 0 }

// Two guests, with the one who was listed first in front.
pub data Pair { first: GuestId, second: GuestId }

spec fn share_a_table(seating: Seating, a: GuestId, b: GuestId) -> Bool {
  a != b
    and seating.seats.has(a)
    and seating.seats.has(b)
    and seating.seats[a].table_id == seating.seats[b].table_id
}

spec fn tables_shared(plan: Plan, a: GuestId, b: GuestId) -> Int {
  plan.courses.count(course => share_a_table(course.seating, a, b))
}

pub fn are_together(seating: Seating, a: GuestId, b: GuestId) -> Bool {
  mine = seating.seats.get(a) else return false
  a != b and seating.seats.get(b)?.table_id == mine.table_id
}

pub fn times_together(plan: Plan, a: GuestId, b: GuestId) -> Size {
  claim result == tables_shared(plan, a, b)

  plan.courses.count(course => are_together(course.seating, a, b))
}

// The others at a guest's table.
pub fn companions(seating: Seating, guest: GuestId) -> List<GuestId> {
  seat = seating.seat_of(guest) else return []
  seating.guests_at(seat.table_id).filter(other => other != guest)
}

// The names of the courses in which two guests share a table.
pub fn courses_together(plan: Plan, a: GuestId, b: GuestId) -> List<Text> {
  plan.courses.filter_map(it => if are_together(it.seating, a, b) { Text(it.name) } else { none })
}

fn Tally.add_pair(edit self, times: Size) {
  if times == 0 { return }
  @meetings += 1
  @repeats += times - 1
}

pub fn of_guest(plan: Plan, guest: GuestId) -> Tally {
  spec others = plan.guests.keys()
  claim result.meetings == others.count(other => tables_shared(plan, guest, other) > 0)
  claim result.meetings + result.repeats == others.sum(other => tables_shared(plan, guest, other))

  var tally = Tally {}
  for other in plan.guests.keys() { tally.add_pair(times_together(plan, guest, other)) }
  tally
}

// Here a pair is counted once, and not once for each of the two.
pub fn of_dinner(plan: Plan) -> Tally {
  var tally = Tally {}
  for pair in all_pairs(plan) {
    tally.add_pair(times_together(plan, pair.first, pair.second))
  }

  tally
}

pub fn repeated_pairs(plan: Plan) -> List<Pair> {
  all_pairs(plan).filter(pair => times_together(plan, pair.first, pair.second) > 1)
}

fn all_pairs(plan: Plan) -> List<Pair> { pairs_among(plan.guests.keys()) }

pub fn pairs_among(guests: [GuestId]) -> List<Pair> {
  var pairs = List<Pair>()
  for at, first in guests {
    for second in guests[at + 1..] { pairs.push(Pair { first, second }) }
  }

  pairs
}

// Nobody meets themselves, or meets someone who doesn't meet them.
pub proof fn meetings_are_mutual(plan: Plan, a: GuestId, b: GuestId) {
  claim times_together(plan, a, a) == 0
  claim times_together(plan, a, b) == times_together(plan, b, a)
}
