// Which tables "Seat them for me" opens. A spare table is one that has nobody at it yet.
//
// The rule is that spares are opened in the order that they were added, and each only if more
// guests then get a seat than would at the tables before it. Repeats, reunions and stays have no
// say, since the way to have none is to seat everyone alone.
//
// The next three functions are the only ones that open a table, and filling.stet calls them in this
// order.
import ./dealing { can_deal, deal }
import ./free_seats {
  all_free, free_count, offer_all_free, offer_only_free, Space, space_by_table, tables_in_use,
}
import ./making_room { can_seat, is_stuck_everywhere, seat_one_more }
import ./outlook { Outlook }
import ./plan { Plan }
import ./seating { GuestId, Seating }
import ./trading { only_moves }

// Opens just enough spares to have a seat for everyone. If some can't take theirs, because they're
// kept from others, the rest may fit without the last spare, which is then closed again.
pub fn deal_at_fewest_tables(start: Outlook, plan: Plan, newcomers: [GuestId]) -> Outlook {
  proved require can_deal(start, plan, newcomers)
  claim only_moves(newcomers, start.seating, result.seating)
  claim result.carries_on_from(start)

  tables = in_opening_order(plan, start.seating)
  var open_count = count_needed(tables, newcomers.size)
  loop {
    invariant 0 <= open_count <= tables.size

    outlook = deal(start, plan, newcomers, tables[..open_count])
    if open_count == 0 or not is_spare(tables[open_count - 1]) { return outlook }
    open_count -= 1
    seated_count = outlook.seating.seats.size - start.seating.seats.size
    if seated_count > room_at(tables[..open_count]) { return outlook }
  }
}

// Opens the next spare for a newcomer who's still waiting, and seats them at it. It's false if
// there is no such guest, or no spare. This is only for when all else has failed at the tables in
// use, swaps included, so any seat that it finds is at a spare.
pub fn open_table_for_leftover(edit outlook: Outlook, plan: Plan, newcomers: [GuestId]) -> Bool {
  proved require can_seat(outlook, plan, newcomers)
  claim only_moves(newcomers, old outlook.seating, outlook.seating)
  claim outlook.carries_on_from(old outlook)
  claim result
    or (identical(outlook, old outlook) and is_stuck_everywhere(plan, outlook.seating, newcomers))

  seat_one_more(edit outlook, newcomers, all_free(plan, outlook.seating))
}

// Starts afresh, with the guests who are hardest to place, and tries one more spare at a time until
// everyone has a seat. It gives up at `limit` tables, which is how many have been found to be
// needed.
pub fn deal_again_within(start: Outlook, plan: Plan, newcomers: [GuestId], limit: Int) -> Outlook? {
  proved require can_deal(start, plan, newcomers)
  claim if result is some(outlook) {
    only_moves(newcomers, start.seating, outlook.seating) and outlook.carries_on_from(start)
  }

  present = Set.of(newcomers + start.seating.seats.keys())
  apart = plan.apart.filter(it => present.has(it.first) and present.has(it.second))
  hardest_first =
    newcomers.sorted_by(guest => -apart.count(it => it.first == guest or it.second == guest))
  tables = in_opening_order(plan, start.seating)
  for open_count in count_needed(tables, newcomers.size)..=tables.size {
    outlook = deal(start, plan, hardest_first, tables[..open_count])
    if newcomers.all(it => outlook.seating.seats.has(it)) { return outlook }
    if tables_in_use(outlook.seating).size >= limit { break }
  }

  none
}

fn is_spare(space: Space) -> Bool { space.seated() == 0 }

fn room_at(tables: [Space]) -> Int { tables.sum(it => it.free.size) }

// The tables that are in use, and then the spares. Those that are open are always the first few.
fn in_opening_order(plan: Plan, seating: Seating) -> List<Space> {
  claim offer_all_free(result, plan, seating)
  claim every count in 0..=result.size { offer_only_free(result[..count], plan, seating) }

  space_by_table(plan, seating).sorted_by(it => is_spare(it))
}

// How many of the tables have to be open to have seats for these guests. Those in use always are.
fn count_needed(tables: [Space], guest_count: Int) -> Int {
  claim 0 <= result <= tables.size
  claim free_count(tables[..result]) >= guest_count or result == tables.size

  for at, space in tables {
    if is_spare(space) and room_at(tables[..at]) >= guest_count { return at }
  }

  tables.size
}
