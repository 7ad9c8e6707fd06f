// Keeps count of the repeats, or of the reunions, that each guest would make at each table.
import ./pair_sets { PairSet, has_pair }
import ./seating { GuestId, Seating, TableId }

pub type Ledger {
  pub readonly pairs: PairSet,  // Each of these adds one by sharing a table.
  by_table: Map<(GuestId, TableId), Int> = Map(),
}

pub fn Ledger.new(take pairs: PairSet, guests: [GuestId], seating: Seating) -> Ledger {
  claim identical(result.pairs, old pairs)
  claim every other: GuestId {
    every table_id: TableId {
      result.count_at(other, table_id)
        == guests.count(it => seating.table_of(it) == table_id and result.counts(it, other))
    }
  }

  var ledger = Ledger { pairs }
  spec empty = ledger
  for at, guest in guests {
    invariant identical(ledger.pairs, empty.pairs)
    invariant every other: GuestId {
      every table_id: TableId {
        ledger.count_at(other, table_id)
          == guests[..at].count(it => seating.table_of(it) == table_id and empty.counts(it, other))
      }
    }

    ledger.count_in(seating, guest, 1)
  }

  ledger
}

// Whether two guests would make a repeat, or a reunion, by sharing a table.
pub fn Ledger.counts(self, a: GuestId, b: GuestId) -> Bool { has_pair(@pairs, a, b) }

// How many repeats, or reunions, the guest would make with those who are at this table now.
pub fn Ledger.count_at(self, guest: GuestId, table_id: TableId) -> Int {
  @by_table.get((guest, table_id)) else 0
}

// 1 if someone who counts with the guest comes to the table, and -1 if they leave it.
pub spec fn Ledger.arrival(
  self,
  before: Seating,
  after: Seating,
  mover: GuestId?,
  guest: GuestId,
  table_id: TableId,
) -> Int {
  if mover is some(it) and @counts(it, guest) {
    Int(after.table_of(it) == table_id) - Int(before.table_of(it) == table_id)
  } else {
    0
  }
}

pub fn Ledger.follow_move(
  edit self,
  before: Seating,
  after: Seating,
  mover: GuestId,
  displaced: GuestId?,
) {
  claim identical(@pairs, old @pairs)
  claim every guest: GuestId {
    every table_id: TableId {
      @count_at(guest, table_id)
        == (old self).count_at(guest, table_id)
          + (old self).arrival(before, after, mover, guest, table_id)
          + (old self).arrival(before, after, displaced, guest, table_id)
    }
  }

  @count_in(before, mover, -1)
  @count_in(after, mover, 1)
  other = displaced else return
  @count_in(before, other, -1)
  @count_in(after, other, 1)
}

// Adds a guest to their table's counts, or with -1 takes them out.
fn Ledger.count_in(edit self, seating: Seating, guest: GuestId, step: Int) {
  claim identical(@pairs, old @pairs)
  claim every other: GuestId {
    every table_id: TableId {
      @count_at(other, table_id)
        == (old self).count_at(other, table_id)
          + if seating.table_of(guest) == table_id and @counts(guest, other) { step } else { 0 }
    }
  }

  seat = seating.seat_of(guest) else return
  partners = @pairs.get(guest) else return
  for partner in partners {
    invariant every other: GuestId {
      every table_id: TableId {
        @count_at(other, table_id)
          == (old self).count_at(other, table_id)
            + if seat.table_id == table_id and partners.has(other) and not _rest.has(other) {
              step
            } else {
              0
            }
      }
    }

    @by_table.get_or_insert((partner, seat.table_id), 0) += step
  }
}

pub fn Ledger.effect_of_trade(
  self,
  guest: GuestId,
  from: TableId?,
  displaced: GuestId?,
  to: TableId,
) -> Int {
  if from == to or (@pairs.is_empty() and @by_table.is_empty()) { return 0 }
  gain = @count_at(guest, to) - (from.map(left => @count_at(guest, left)) else 0)
  other = displaced else return gain

  // Each of the two would count the other at their new table, who has just left it.
  each_other = if @counts(guest, other) { 1 } else { 0 }
  other_gain = (from.map(left => @count_at(other, left) - each_other) else 0) - @count_at(other, to)
  gain - each_other + other_gain
}
