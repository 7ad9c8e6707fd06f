// A dinner, as it's saved.
import time
import ../share/plan { CourseId, Plan }
import ../share/seating { GuestId }

// A form shows the message that follows each `where`.
pub type Title = Text
  where not it.is_blank() and it.char_count() <= 80, "Enter a name of up to 80 characters."

pub type Place = Text where it.char_count() <= 80, "Keep the place to 80 characters."

pub data Details { title: Title, date: time.Date, place: Place }

// What's kept of another dinner, in this one's guests. Each company shared a table there.
pub data BroughtIn {
  title: Title,
  date: time.Date,
  matched: List<GuestId>,
  companies: List<List<GuestId>>,
}

pub data Dinner {
  details: Details,
  plan: Plan = Plan {},
  hosts: Map<Text, CourseId> = Map(),  // by account id, so that nobody can host two courses
  is_locked: Bool = false,  // so that the plan still matches the cards that were printed from it
  last_id: Int = 0,
  // By their ids. Hosts are sent the plan, so all that it has of these is `met_before`.
  brought_in: Map<Text, BroughtIn> = Map(),
}

// Whether each course has an id of its own and at most one host, and each host's course exists.
pub fn Dinner.has_orderly_courses(self) -> Bool {
  claim result == are_orderly(@plan.courses.map(it => it.id), @hosts)

  ids = @plan.courses.map(it => it.id)
  for at, id in ids {
    if ids[..at].has(id) { return false }
  }

  @hosts.all((host_id, hosted) => {
    ids.has(hosted) and @hosts.all((other, theirs) => other == host_id or theirs != hosted)
  })
}

spec fn are_orderly(ids: [CourseId], hosts: Map<Text, CourseId>) -> Bool {
  opaque

  ids.all_distinct(it => it) and every host_id, hosted in hosts {
    ids.has(hosted) and every other, theirs in hosts { other == host_id or theirs != hosted }
  }
}

// So what's proved about the page's advice applies to every course of every saved dinner.
pub proof fn saved_courses_are_sound(saved: Dinner) {
  require saved.plan.is_sound(), saved.has_orderly_courses()
  claim every course in saved.plan.courses { saved.plan.is_sound_with(course) }
}

// The harm to rule out, said without plan.stet's helpers. state.stet keeps every plan sound.
pub proof fn nobody_sits_with_someone_they_are_kept_from(saved: Dinner) {
  require saved.plan.is_sound()
  claim every pair in saved.plan.apart {
    every course in saved.plan.courses {
      if pair.first != pair.second
          and course.seating.seats.get(pair.first) is some(here)
          and course.seating.seats.get(pair.second) is some(there) {
        here.table_id != there.table_id
      }
    }
  }
}

pub proof fn nobody_who_is_away_has_a_seat(saved: Dinner) {
  require saved.plan.is_sound()
  claim every course in saved.plan.courses {
    every guest, _ in course.seating.seats { not course.away.has(guest) }
  }

  // Nor are they pinned, which is what Undo and "Start over" count on.
  claim every course in saved.plan.courses { course.leaves_out_the_away(saved.plan.pins) }
}

pub fn Dinner.host_of(self, course_id: CourseId) -> Text? {
  @hosts.keys().first_where(host_id => @hosts.get(host_id) == course_id)
}

pub fn Dinner.dismiss_host(edit self, course_id: CourseId) {
  claim identical(@plan, old @plan)
  claim every host_id: Text {
    @hosts.get(host_id)
      == if (old @hosts).get(host_id) == course_id { none } else { (old @hosts).get(host_id) }
  }

  @hosts.retain((_, hosted) => hosted != course_id)
}

// Guests, tables, courses and circles share one counter, so that a late call can't reach a newer
// one.
pub fn Dinner.new_id(edit self) -> Int {
  @last_id += 1
  @last_id
}
