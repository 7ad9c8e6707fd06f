// Bringing in other dinners, so that guests who shared a table there know each other here.
import calls
import time
import server/backend { Staff }
import ../share/plan { Plan }
import ../share/seating { GuestId }
import ./access
import ./dinner { BroughtIn, Dinner }
import ./names { GuestsByName }
import ./state { State }

const max_brought_in = 24

pub data Source { key id: Text, title: Text, date: time.Date, matched_count: Int }

export query list(organizer: Staff, db: State, id: Text) -> List<Source> {
  access.to_organize(db, organizer, id).brought_in.map((source_id, it) => Source {
    id: source_id,
    title: it.title,
    date: it.date,
    matched_count: it.matched.size,
  })
}

// Returns how many guests matched. This replaces any earlier copy of that dinner.
export mutation bring_in(organizer: Staff, edit db: State, id: Text, source_id: Text) -> Int {
  var saved = access.to_replan(db, organizer, id)
  if source_id == id { fail calls.invalid("A dinner can't be brought into itself.") }
  if saved.brought_in.size >= max_brought_in and not saved.brought_in.has(source_id) {
    fail calls.invalid("Up to {max_brought_in} dinners can be brought in. Drop one first.")
  }

  copied = copy_for(saved.plan, access.to_organize(db, organizer, source_id))
  saved.brought_in[source_id] = copied
  note_who_met_before(edit saved.plan, saved.brought_in)
  db.save(id, saved)
  copied.matched.size
}

export mutation drop(organizer: Staff, edit db: State, id: Text, source_id: Text) {
  var saved = access.to_replan(db, organizer, id)
  saved.brought_in.retain((other, _) => other != source_id)
  note_who_met_before(edit saved.plan, saved.brought_in)
  db.save(id, saved)
}

// For a guest who is struck off.
pub fn forget(edit saved: Dinner, guest_id: GuestId) {
  claim identical(saved.plan.courses, old saved.plan.courses)
    and identical(saved.hosts, old saved.hosts)
  claim if (old saved.plan).is_sound() { saved.plan.is_sound() }

  for _, edit source in saved.brought_in {
    source.matched.retain(it => it != guest_id)
    for edit company in source.companies { company.retain(it => it != guest_id) }
  }

  note_who_met_before(edit saved.plan, saved.brought_in)
}

// Names are matched here, once, so that the copy follows a guest who is renamed later.
fn copy_for(plan: Plan, source: Dinner) -> BroughtIn {
  listed = GuestsByName(plan)
  var matches = Map<GuestId, GuestId>()
  for their_id, guest in source.plan.guests {
    if listed.find(guest.name) is some(our_id) { matches[their_id] = our_id }
  }

  var companies = List<List<GuestId>>()
  for course in source.plan.courses {
    for table_id, _ in source.plan.tables {
      company = course.seating.guests_at(table_id).filter_map(it => matches.get(it))
      if company.size >= 2 { companies.push(company) }
    }
  }

  BroughtIn {
    title: source.details.title,
    date: source.details.date,
    matched: Set.of(matches.values()).keys(),  // The source may list a name in two spellings.
    companies,
  }
}

fn note_who_met_before(edit plan: Plan, brought_in: Map<Text, BroughtIn>) {
  claim identical(plan.courses, old plan.courses)
  claim if (old plan).is_sound() { plan.is_sound() }

  plan.met_before = who_met_before(plan.guests.keys(), brought_in)
}

// The pairs are put in the order of the guests. In any other, a host could tell who sat where.
fn who_met_before(
  guests: [GuestId],
  brought_in: Map<Text, BroughtIn>,
) -> Map<GuestId, Set<GuestId>> {
  var companions = Map<GuestId, Set<GuestId>>()
  for _, source in brought_in {
    for company in source.companies {
      for guest in company { companions.get_or_insert(guest, Set()).extend(company) }
    }
  }

  var met_before = Map<GuestId, Set<GuestId>>()
  for at, guest in guests {
    theirs = companions.get(guest) else continue
    later = guests[at + 1..].filter(other => theirs.has(other))
    if not later.is_empty() { met_before[guest] = Set.of(later) }
  }

  met_before
}
