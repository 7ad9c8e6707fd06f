// What one course's host needs to know about the others: whom they've already brought together,
// and where, and so what each move would do to the repeats and the stays.
import ./plan { Course, Plan }
import ./seating { GuestId, Seat, Seating, TableId }
import ./stays { tables_to_avoid }
import ./tally { are_together, Pair, pairs_among }

// Seating a pair together here adds one repeat if they meet in any other course, however many.
pub type Outlook {
  pub readonly seating: Seating,
  met_elsewhere: Map<GuestId, Set<GuestId>> = Map(),
  known_at: Map<(GuestId, TableId), Int> = Map(),
  to_avoid: Map<GuestId, List<TableId>>,
}

pub data Swap { pair: Pair, repeats_saved: Int }

pub type Goal = repeats_alone | repeats_then_stays

pub fn Outlook.new(plan: Plan, course: Course) -> Outlook {
  claim identical(result.seating, course.seating)
  claim every guest, _ in plan.guests {
    result.to_avoid.get(guest) == tables_to_avoid(plan, course.id, guest)
  }

  to_avoid = Map.of(plan.guests.keys(), id => (id, tables_to_avoid(plan, course.id, id)))
  var outlook = Outlook { seating: course.seating, to_avoid }
  for other in plan.courses {
    if other.id == course.id { continue }
    for pair in plan.tables.keys().flat_map(id => pairs_among(other.seating.guests_at(id))) {
      outlook.met_elsewhere.get_or_insert(pair.first, Set()).add(pair.second)
      outlook.met_elsewhere.get_or_insert(pair.second, Set()).add(pair.first)
    }
  }

  for guest, _ in course.seating.seats { outlook.count_in(guest, 1) }
  outlook
}

// Adds a guest to their table's counts, or with -1 takes them out.
fn Outlook.count_in(edit self, guest: GuestId, step: Int) {
  seat = @seating.seat_of(guest) else return
  acquaintances = @met_elsewhere.get(guest) else return
  for other in acquaintances { @known_at.get_or_insert((other, seat.table_id), 0) += step }
}

pub fn Outlook.move(edit self, guest: GuestId, seat: Seat) {
  var moving: List<GuestId> = [guest]
  if @seating.guest_in(seat) is some(displaced) and displaced != guest { moving.push(displaced) }
  for mover in moving { @count_in(mover, -1) }
  @seating = @seating.with_guest_in(guest, seat)
  for mover in moving { @count_in(mover, 1) }
}

pub fn Outlook.meet_elsewhere(self, a: GuestId, b: GuestId) -> Bool {
  @met_elsewhere.get(a)?.has(b) else false
}

// How many of the people who are at this table now the guest meets in another course.
pub fn Outlook.known(self, guest: GuestId, table_id: TableId) -> Int {
  @known_at.get((guest, table_id)) else 0
}

// How many stays the guest makes by being at this table.
pub fn Outlook.stays_at(self, guest: GuestId, table_id: TableId) -> Int {
  @to_avoid[guest].count(it => it == table_id)
}

// How many repeats the dinner would gain if the guest took this seat. It's negative for a good
// move.
pub fn Outlook.effect_of(self, guest: GuestId, seat: Seat) -> Int {
  from = @seating.seat_of(guest)?.table_id
  @effect_of_trade(guest, from, @seating.guest_in(seat), seat.table_id)
}

fn Outlook.effect_of_trade(
  self,
  guest: GuestId,
  from: TableId?,
  displaced: GuestId?,
  to: TableId,
) -> Int {
  if from == to { return 0 }
  gain = @known(guest, to) - (from.map(left => @known(guest, left)) else 0)
  other = displaced else return gain

  // Each of the two would count the other at their new table, who has just left it.
  each_other = if @meet_elsewhere(guest, other) { 1 } else { 0 }
  other_gain = (from.map(left => @known(other, left) - each_other) else 0) - @known(other, to)
  gain - each_other + other_gain
}

// How many stays a guest saves by changing tables. It's negative for a bad move.
pub fn Outlook.stays_saved(self, guest: GuestId, from: TableId, to: TableId) -> Int {
  @stays_at(guest, from) - @stays_at(guest, to)
}

// Whether a guest has neither a repeat nor a stay where they are.
fn Outlook.is_well_placed(self, guest: GuestId) -> Bool {
  @seating.seat_of(guest) is some(seat)
    and @known(guest, seat.table_id) == 0
    and @stays_at(guest, seat.table_id) == 0
}

// The swap between two of these guests that does the most for the goal, if any helps.
pub fn Outlook.best_swap(self, movable: [GuestId], goal: Goal) -> Swap? {
  claim if result is some(swap) {
    movable.has(swap.pair.first) and movable.has(swap.pair.second)
  }

  is_well_placed = movable.map(guest => @is_well_placed(guest))
  var best: Swap? = none, most_saved = (0, 0)
  for at, first in movable {
    from = @seating.seat_of(first)?.table_id else continue
    for later in at + 1..movable.size {
      if is_well_placed[at] and is_well_placed[later] { continue }  // They have nothing to save.
      second = movable[later]
      to = @seating.seat_of(second)?.table_id else continue
      repeats_saved = -@effect_of_trade(first, from, second, to)
      if repeats_saved < most_saved.0 { continue }
      stays_saved = match goal {
        :repeats_alone => 0
        :repeats_then_stays => @stays_saved(first, from, to) + @stays_saved(second, to, from)
      }

      if (repeats_saved, stays_saved) > most_saved {
        most_saved = (repeats_saved, stays_saved)
        best = Swap { pair: Pair { first, second }, repeats_saved }
      }
    }
  }

  best
}

// Stays only decide between swaps that save as many repeats.
pub fn Outlook.suggestion(self, plan: Plan) -> Swap? {
  claim if result is some(swap) {
    not plan.pins.seats.has(swap.pair.first) and not plan.pins.seats.has(swap.pair.second)
  }

  unpinned = plan.guests.keys().filter(guest => not plan.is_pinned(guest))
  best = try @best_swap(unpinned, :repeats_then_stays)
  if best.repeats_saved > 0 { best } else { none }
}

pub fn Swap.made_in(self, seating: Seating) -> Seating {
  seat = seating.seat_of(@pair.second) else panic("only seated guests are swapped")
  seating.with_guest_in(@pair.first, seat)
}
