// A dinner, as it's saved.
import calls
import time
import unicode
import ../share/plan { CourseId, Plan }
import ../share/seating { GuestId }

// A form shows the message that follows each `where`.
pub type Title = Text
  where not it.is_blank() and it.char_count() <= 80, "Enter a name of up to 80 characters."

pub type Place = Text where it.char_count() <= 80, "Keep the place to 80 characters."

pub data Details { title: Title, date: time.Date, place: Place }

// What's kept of another dinner, in this one's guests. Each company shared a table there.
pub data BroughtIn {
  title: Title,
  date: time.Date,
  matched: List<GuestId>,
  companies: List<List<GuestId>>,
}

pub data Dinner {
  details: Details,
  plan: Plan = Plan {},
  hosts: Map<Text, CourseId> = Map(),  // by account id, so that nobody can host two courses
  is_locked: Bool = false,  // so that the plan still matches the cards that were printed from it
  last_id: Int = 0,
  // By their ids. Hosts are sent the plan, so all that it has of these is `met_before`.
  brought_in: Map<Text, BroughtIn> = Map(),
}

// Whether each course has an id of its own and at most one host, and each host's course exists.
pub fn Dinner.has_orderly_courses(self) -> Bool {
  claim result == are_orderly(@plan.courses.map(it => it.id), @hosts)

  ids = @plan.courses.map(it => it.id)
  for at, id in ids {
    if ids[..at].has(id) { return false }
  }

  @hosts.all((host_id, hosted) => {
    ids.has(hosted) and @hosts.all((other, theirs) => other == host_id or theirs != hosted)
  })
}

spec fn are_orderly(ids: [CourseId], hosts: Map<Text, CourseId>) -> Bool {
  opaque

  ids.all_distinct(it => it) and every host_id, hosted in hosts {
    ids.has(hosted) and every other, theirs in hosts { other == host_id or theirs != hosted }
  }
}

// So what's proved about the page's advice applies to every course of every saved dinner.
pub proof fn saved_courses_are_sound(saved: Dinner) {
  require saved.plan.is_sound(), saved.has_orderly_courses()
  claim every course in saved.plan.courses { saved.plan.is_sound_with(course) }
}

// The harm to rule out, said without plan.stet's helpers. state.stet keeps every plan sound.
pub proof fn nobody_sits_with_someone_they_are_kept_from(saved: Dinner) {
  require saved.plan.is_sound()
  claim every pair in saved.plan.apart {
    every course in saved.plan.courses {
      if pair.first != pair.second
          and course.seating.seats.get(pair.first) is some(here)
          and course.seating.seats.get(pair.second) is some(there) {
        here.table_id != there.table_id
      }
    }
  }
}

pub proof fn nobody_who_is_away_has_a_seat(saved: Dinner) {
  require saved.plan.is_sound()
  claim every course in saved.plan.courses {
    every guest, _ in course.seating.seats { not course.away.has(guest) }
  }

  // Nor are they pinned, which is what Undo and "Start over" count on.
  claim every course in saved.plan.courses { course.leaves_out_the_away(saved.plan.pins) }
}

pub fn Dinner.host_of(self, course_id: CourseId) -> Text? {
  @hosts.keys().first_where(host_id => @hosts.get(host_id) == course_id)
}

pub fn Dinner.dismiss_host(edit self, course_id: CourseId) {
  claim identical(@plan, old @plan)
  claim every host_id: Text {
    @hosts.get(host_id)
      == if (old @hosts).get(host_id) == course_id { none } else { (old @hosts).get(host_id) }
  }

  @hosts.retain((_, hosted) => hosted != course_id)
}

// Guests, tables, courses and circles share one counter, so that a late call can't reach a newer
// one.
pub fn Dinner.new_id(edit self) -> Int {
  @last_id += 1
  @last_id
}

const line_breaks = "\n\r\u{b}\u{c}\u{85}\u{2028}\u{2029}"

// A guest's card goes by names alone, so no two guests, tables or courses may share one.
//
// `was` is the name that this one replaces. An older dinner may have a name with a line break, or
// two spellings of one, and has to open and be edited all the same. So neither rule is in the type
// Name.
pub fn check_name(name: Str, taken: [Text], was: Text? = none) {
  if was == name { return }
  if line_breaks.chars.any(it => name.contains("{it}")) {
    fail calls.invalid("A name can't have a line break in it.")
  }

  if was.map(it => spelling_key(it)) == spelling_key(name) { return }
  if is_name_taken(name, taken) {
    fail calls.invalid("“{name}” is already on the list. Give each a name of its own.")
  }
}

pub fn is_name_taken(name: Str, taken: [Text]) -> Bool {
  wanted = name_key(name)
  taken.any(other => name_key(other) == wanted)
}

// Two names are the same if their keys are.
fn name_key(name: Str) -> Text {
  var key = spelling_key(name)
  for (variant, plain) in variants { key = key.replace(variant, plain) }
  key
}

// Phones type curly apostrophes, and Turkish pairs I with ı and İ with i. In lower case, İ is an i
// and a separate dot.
const variants: List<(Text, Text)> = [
  ("’", "'"),
  ("‘", "'"),
  ("ʼ", "'"),
  ("ı", "i"),
  ("i\u{307}", "i"),
]

// This ignores case, spacing and invisible marks, but tells the variants apart.
fn spelling_key(name: Str) -> Text { unicode.name_key(as_read(name)) }

pub type GuestsByName { by_spelling: Map<Text, GuestId>, by_name: Map<Text, GuestId> }

pub fn GuestsByName.new(plan: Plan) -> GuestsByName {
  var listed = GuestsByName { by_spelling: Map(), by_name: Map() }
  for guest_id, guest in plan.guests {
    listed.by_spelling[spelling_key(guest.name)] = guest_id
    _ = listed.by_name.get_or_insert(name_key(guest.name), guest_id)
  }

  listed
}

// If an older dinner lists a name twice, this is the guest who's spelled that way, or else the
// first.
pub fn GuestsByName.find(self, name: Str) -> GuestId? {
  @by_spelling.get(spelling_key(name)) else @by_name.get(name_key(name))
}

// What a reader sees of a name. Pasted text can have odd spaces, and marks that don't show.
pub fn as_read(name: Str) -> Text {
  var shown = ""
  for letter in name.chars {
    if not unicode.is_default_ignorable(letter) { shown.push_char(letter) }
  }

  unicode.words(shown).join(" ")
}
