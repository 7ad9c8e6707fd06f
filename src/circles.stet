// The organizer's circles of guests who know each other.
import calls { Edit, Seen }
import unicode
import server/backend { Staff }
import ../share/plan { Circle, CircleId, max_circles, Plan }
import ../share/seating { GuestId }
import ./access
import ./dinner { Dinner }
import ./guests
import ./names { as_read, GuestsByName }
import ./state { State }

export mutation add(organizer: Staff, edit db: State, id: Text, circle: Circle) {
  var saved = access.to_replan(db, organizer, id)
  add_all(edit saved, [circle])
  db.save(id, saved)
}

// `lines` has one circle's names on each line. If any is refused, none is added.
export mutation add_pasted(organizer: Staff, edit db: State, id: Text, lines: Text) {
  var saved = access.to_replan(db, organizer, id)
  pasted = read_circles(saved.plan, lines)
  add_all(edit saved, pasted)
  db.save(id, saved)
}

export mutation update(
  organizer: Staff,
  edit db: State,
  id: Text,
  circle_id: CircleId,
  change: Edit<Circle>,
) -> Circle {
  var saved = access.to_replan(db, organizer, id)
  edited = change.over(find(saved.plan, circle_id))
  put(edit saved.plan, circle_id, edited)
  db.save(id, saved)
  edited
}

export mutation remove(
  organizer: Staff,
  edit db: State,
  id: Text,
  circle_id: CircleId,
  seen: Seen<Circle>,
) {
  var saved = access.to_replan(db, organizer, id)
  seen.check_unchanged(find(saved.plan, circle_id))
  take_away(edit saved.plan, circle_id)
  db.save(id, saved)
}

fn find(plan: Plan, circle_id: CircleId) -> Circle {
  plan.circles.get(circle_id) else fail calls.not_found("That circle has been removed.")
}

fn add_all(edit saved: Dinner, circles: [Circle]) {
  claim identical(saved.plan.courses, old saved.plan.courses)
    and identical(saved.hosts, old saved.hosts)
  claim if (old saved.plan).is_sound() { saved.plan.is_sound() }

  if saved.plan.circles.size + circles.size > max_circles {
    fail calls.invalid("A dinner can have up to {max_circles} circles.")
  }

  for circle in circles {
    invariant identical(saved.plan.courses, old saved.plan.courses)
      and identical(saved.hosts, old saved.hosts)
    invariant if (old saved.plan).is_sound() { saved.plan.is_sound() }

    circle_id = CircleId(saved.new_id())
    put(edit saved.plan, circle_id, circle)
  }
}

fn put(edit plan: Plan, circle_id: CircleId, circle: Circle) {
  claim identical(plan.courses, old plan.courses)
  claim if (old plan).is_sound() { plan.is_sound() }

  if circle.guests.size < 2 { fail calls.invalid("A circle needs at least two guests.") }
  for guest_id in circle.guests { _ = guests.find(plan, guest_id) }
  plan.circles[circle_id] = circle
}

fn take_away(edit plan: Plan, circle_id: CircleId) {
  claim identical(plan.courses, old plan.courses)
  claim if (old plan).is_sound() { plan.is_sound() }

  plan.circles.retain((other, _) => other != circle_id)
}

// For a guest who is struck off.
pub fn forget(edit plan: Plan, guest_id: GuestId) {
  claim identical(plan.courses, old plan.courses)
  claim if (old plan).is_sound() { plan.is_sound() }

  var left = copy plan.circles
  for _, edit circle in left { circle.guests.retain(it => it != guest_id) }
  left.retain((_, circle) => circle.guests.size >= 2)
  plan.circles = left
}

fn read_circles(plan: Plan, lines: Str) -> List<Circle> {
  listed = GuestsByName(plan)
  var circles = List<Circle>()
  for line in lines.lines() {
    if as_read(line) == "" { continue }
    circle = Circle { guests: Set.of(guests_in(line, listed)) }
    if circle.guests.size < 2 {
      fail calls.invalid(
        "“{unicode.trim(line)}” needs at least two guests, with commas between them."
      )
    }

    circles.push(circle)
  }

  if circles.is_empty() { fail calls.invalid("Enter at least one circle.") }
  circles
}

// Those that a name is likeliest to have in it come last.
const separators: List<Text> = ["\t", ";", "&", " and ", ","]

// A piece is cut further only if it's nobody's name, so "Lee, Ann & Lee, Bo" is two guests.
fn guests_in(line: Str, listed: GuestsByName) -> List<GuestId> {
  var pieces: List<Text> = [line]
  for separator in separators {
    pieces = pieces.flat_map(piece => {
      if listed.find(piece) is not none {
        [Text(piece)]
      } else {
        piece.split_text(separator).map(it => Text(it))
      }
    })
  }

  pieces.filter(piece => as_read(piece) != "").map(name => {
    listed.find(name) else fail calls.invalid("“{as_read(name)}” isn't on the guest list.")
  })
}
