// Two whole tables of newcomers can trade places, and everyone keeps their neighbors. That saves
// stays where any swap of two guests would add a repeat.
import ./outlook { Outlook }
import ./plan { Plan }
import ./seating { GuestId, Seat, Seating, TableId }
import ./tally { share_a_table }

pub spec fn only_moves(guests: [GuestId], before: Seating, after: Seating) -> Bool {
  every guest: GuestId {
    guests.has(guest) or after.seat_of(guest) == before.seat_of(guest)
  }
}

pub spec fn seats_the_same_guests(before: Seating, after: Seating) -> Bool {
  every guest: GuestId { after.seats.has(guest) == before.seats.has(guest) }
}

pub fn with_tables_traded(outlook: Outlook, plan: Plan, newcomers: [GuestId]) -> Seating {
  claim only_moves(newcomers, outlook.seating, result)
  claim seats_the_same_guests(outlook.seating, result)
  claim if plan.fits(outlook.seating) { plan.fits(result) }
  claim if plan.keeps_apart(outlook.seating) { plan.keeps_apart(result) }

  var companies = companies_among(newcomers, plan, outlook.seating)
  spec before = companies
  trade_while_it_helps(edit companies, outlook, plan)
  traded = with_companies_seated(outlook.seating, companies)
  prove every company in companies {
    every a in company.guests {
      every b in company.guests { outlook.seating.table_of(a) == outlook.seating.table_of(b) }
    }
  }

  proof nobody_new_is_met(outlook.seating, traded, companies)
  traded
}

// Everyone who is at one table.
data Company { guests: List<GuestId>, table_id: TableId }

fn Company.is_among(self, guests: [GuestId]) -> Bool { @guests.all(it => guests.has(it)) }

spec fn have_room(companies: [Company], plan: Plan) -> Bool {
  every company in companies {
    plan.tables.get(company.table_id) is some(found) and company.guests.size <= found.seat_count
  }
}

spec fn include(companies: [Company], guest: GuestId) -> Bool {
  any company in companies { company.guests.has(guest) }
}

// Whether each company has a table of its own, at which nobody else would be left sitting.
spec fn have_own_tables(companies: [Company], seating: Seating) -> Bool {
  companies.all_distinct(it => it.table_id) and every company in companies {
    every guest, seat in seating.seats {
      seat.table_id != company.table_id or include(companies, guest)
    }
  }
}

fn companies_among(newcomers: [GuestId], plan: Plan, seating: Seating) -> List<Company> {
  claim have_own_tables(result, seating)
  claim every company in result { company.is_whole_table(seating) }
  claim every guest: GuestId {
    if include(result, guest) { newcomers.has(guest) and seating.seats.has(guest) }
  }

  claim if plan.fits(seating) { have_room(result, plan) }

  var companies = List<Company>()
  table_ids = plan.tables.keys()
  for at, table_id in table_ids {
    invariant companies.all_distinct(it => it.table_id)
    invariant every it in companies {
      table_ids[..at].has(it.table_id) and it.is_among(newcomers) and it.is_whole_table(seating)
    }

    invariant if plan.fits(seating) { have_room(companies, plan) }

    company = Company { guests: seating.guests_at(table_id), table_id }
    prove if plan.fits(seating) { company.guests.size <= plan.tables[table_id].seat_count } by {
      pigeonhole_in_range(
        company.guests,
        guest => seating.seats.get(guest)?.number else 0,
        1,
        plan.tables[table_id].seat_count + 1,
      )
    }

    if not company.guests.is_empty() and company.is_among(newcomers) { companies.push(company) }
  }

  companies
}

spec fn Company.is_whole_table(self, seating: Seating) -> Bool {
  every guest: GuestId { @guests.has(guest) == (seating.table_of(guest) == @table_id) }
}

// Whether the same companies have shared out the same tables.
spec fn only_trade(before: [Company], after: [Company]) -> Bool {
  after.size == before.size
    and after.all_distinct(it => it.table_id)
    and every at, company in after {
      identical(company.guests, before[at].guests)
        and any it in before { it.table_id == company.table_id }
    }
}

fn trade_while_it_helps(edit companies: List<Company>, outlook: Outlook, plan: Plan) {
  proved require companies.all_distinct(it => it.table_id)
  claim only_trade(old companies, companies)
  claim every guest: GuestId { include(companies, guest) == include(old companies, guest) }
  claim if have_room(old companies, plan) { have_room(companies, plan) }

  var has_traded = true
  while has_traded {
    invariant only_trade(old companies, companies)
    invariant if have_room(old companies, plan) { have_room(companies, plan) }

    has_traded = false
    for a in 0..companies.size {
      invariant only_trade(old companies, companies)
      invariant if have_room(old companies, plan) { have_room(companies, plan) }

      for b in 0..a {
        invariant only_trade(old companies, companies)
        invariant if have_room(old companies, plan) { have_room(companies, plan) }

        if not should_trade(outlook, plan, companies[a], companies[b]) { continue }
        (companies[a].table_id, companies[b].table_id) =
          (companies[b].table_id, companies[a].table_id)
        has_traded = true
      }
    }
  }
}

fn should_trade(outlook: Outlook, plan: Plan, a: Company, b: Company) -> Bool {
  saved = a.guests.sum(guest => outlook.stays_saved(guest, a.table_id, b.table_id))
    + b.guests.sum(guest => outlook.stays_saved(guest, b.table_id, a.table_id))

  saved > 0
    and a.guests.size <= plan.tables[b.table_id].seat_count
    and b.guests.size <= plan.tables[a.table_id].seat_count
}

spec fn give(companies: [Company], guest: GuestId, seat: Seat) -> Bool {
  any company in companies {
    company.table_id == seat.table_id and company.guests.get(seat.number - 1) == guest
  }
}

fn with_companies_seated(seating: Seating, companies: [Company]) -> Seating {
  proved require have_own_tables(companies, seating)
  claim every guest: GuestId {
    if include(companies, guest) {
      result.seats.get(guest) is some(seat) and give(companies, guest, seat)
    } else {
      result.seats.get(guest) == seating.seats.get(guest)
    }
  }

  var seats = copy seating.seats
  for done, company in companies {
    invariant every guest: GuestId {
      if include(companies[..done], guest) {
        seats.get(guest) is some(seat) and give(companies, guest, seat)
      } else {
        seats.get(guest) == seating.seats.get(guest)
      }
    }

    company.sit_down(edit seats)
  }

  Seating.unshared(seats)
}

proof fn nobody_new_is_met(before: Seating, after: Seating, companies: [Company]) {
  require have_own_tables(companies, before)
  require every guest: GuestId {
    if include(companies, guest) {
      before.seats.has(guest)
        and after.seats.get(guest) is some(seat)
        and give(companies, guest, seat)
    } else {
      after.seats.get(guest) == before.seats.get(guest)
    }
  }

  require every company in companies {
    every a in company.guests {
      every b in company.guests { before.table_of(a) == before.table_of(b) }
    }
  }

  claim every a: GuestId {
    every b: GuestId {
      if share_a_table(after, a, b) { share_a_table(before, a, b) }
    }
  }
}

fn Company.sit_down(self, edit seats: Map<GuestId, Seat>) {
  claim @has_seated(@guests.size, old seats, seats)

  for at, guest in @guests {
    invariant @has_seated(at, old seats, seats)

    seats[guest] = Seat { table_id: @table_id, number: at + 1 }
  }
}

spec fn Company.has_seated(
  self,
  count: Int,
  before: Map<GuestId, Seat>,
  after: Map<GuestId, Seat>,
) -> Bool {
  0 <= count <= @guests.size and every guest: GuestId {
    if @guests[..count].has(guest) {
      after.get(guest) is some(seat)
        and seat.table_id == @table_id
        and @guests.get(seat.number - 1) == guest
    } else {
      after.get(guest) == before.get(guest)
    }
  }
}
