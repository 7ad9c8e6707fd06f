// The names of guests, tables and courses: which may be given out, and when two are the same.
import calls
import unicode
import ../share/plan { CourseId, Plan }
import ../share/seating { GuestId, TableId }

// What a name is for. It may be new, and not in the plan yet.
pub type Owner = guest(GuestId) | table(TableId) | course(CourseId)

// Refuses a name that its owner can't be given.
pub fn check_name(plan: Plan, owner: Owner, name: Str) {
  listed = names_of_kind(plan, owner)
  was = listed.first_where(it => it.owner == owner)?.name
  if not is_carried_over(name, was) {
    check_new_name(name, listed.filter(it => it.owner != owner).map(it => Text(it.name)))
  }
}

const line_breaks = "\n\r\u{b}\u{c}\u{85}\u{2028}\u{2029}"

// The ordinary rule. A guest's card goes by names alone, so no two of one kind may share one.
fn check_new_name(name: Str, taken: [Text]) {
  if has_line_break(name) { fail calls.invalid("A name can't have a line break in it.") }
  if is_name_taken(name, taken) {
    fail calls.invalid("“{name}” is already on the list. Give each a name of its own.")
  }
}

fn has_line_break(name: Str) -> Bool { line_breaks.chars.any(it => name.contains("{it}")) }

pub fn is_name_taken(name: Str, taken: [Text]) -> Bool {
  wanted = name_key(name)
  taken.any(other => name_key(other) == wanted)
}

// Two names are the same if their keys are.
fn name_key(name: Str) -> Text {
  var key = spelling_key(name)
  for (variant, plain) in variants { key = key.replace(variant, plain) }
  key
}

// Phones type curly apostrophes, and Turkish pairs I with ı and İ with i. In lower case, İ is an i
// and a separate dot.
const variants: List<(Text, Text)> = [
  ("’", "'"),
  ("‘", "'"),
  ("ʼ", "'"),
  ("ı", "i"),
  ("i\u{307}", "i"),
]

// This ignores case, spacing and invisible marks, but tells the variants apart.
fn spelling_key(name: Str) -> Text { unicode.name_key(as_read(name)) }

// What a reader sees of a name. Pasted text can have odd spaces, and marks that don't show.
pub fn as_read(name: Str) -> Text {
  var shown = ""
  for letter in name.chars {
    if not unicode.is_default_ignorable(letter) { shown.push_char(letter) }
  }

  unicode.words(shown).join(" ")
}

data Listed { owner: Owner, name: Text }

fn names_of_kind(plan: Plan, owner: Owner) -> List<Listed> {
  match owner {
    :guest(_) => plan.guests.map((id, it) => Listed { owner: :guest(id), name: it.name })
    :table(_) => plan.tables.map((id, it) => Listed { owner: :table(id), name: it.name })
    :course(_) => plan.courses.map(it => Listed { owner: :course(it.id), name: it.name })
  }
}

// Finds a guest by a name that's pasted, or brought in from another dinner.
pub type GuestsByName { by_spelling: Map<Text, GuestId>, by_name: Map<Text, GuestId> }

pub fn GuestsByName.new(plan: Plan) -> GuestsByName {
  var listed = GuestsByName { by_spelling: Map(), by_name: Map() }
  for guest_id, guest in plan.guests {
    listed.by_spelling[spelling_key(guest.name)] = guest_id
    _ = listed.by_name.get_or_insert(name_key(guest.name), guest_id)
  }

  listed
}

// The rest of this file allows for older dinners. One may have a name with a line break, or two
// spellings of one name, and has to open and be edited all the same. That's why the ordinary rule
// isn't in the type Name.

// Whether a name is as it `was`, or differs only in case, spacing or invisible marks and has no
// line break. That makes a dinner no worse, so the ordinary rule isn't applied.
fn is_carried_over(name: Str, was: Text?) -> Bool {
  before = was else return false
  before == name or (spelling_key(before) == spelling_key(name) and not has_line_break(name))
}

// If a name is listed twice, this is the guest who's spelled that way, or else the first.
pub fn GuestsByName.find(self, name: Str) -> GuestId? {
  @by_spelling.get(spelling_key(name)) else @by_name.get(name_key(name))
}
