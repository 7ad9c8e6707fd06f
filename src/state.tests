// These tests break each rule in `State.rules` on purpose. The mutations never do, so nothing else
// would notice if a rule were weakened or removed.
import ../share/plan { add_circle, CourseId, Guest, Plan, plan_of }
import ../share/seating { guest, Pair, sketched, TableId }
import ./dinner { BroughtIn }
import ./dinners { details }

// Hana hosts the first of two courses, and guest a is pinned.
fn supper() -> Dinner {
  Dinner {
    details: details("Supper"),
    plan: plan_of(["abc de.", "ade bc."], pins: "a"),
    hosts: Map.of_pairs([(Text("hana"), CourseId(1))]),
  }
}

fn first_broken(user_id: Str, role: Role, from: Dinner, make_edit: fn(edit State)) -> Text? {
  var before = State {}
  before.save("1", from)
  var after = copy before, tx = saved_state.fake_tx(user_id, Moment.epoch(), role.rank())
  make_edit(edit after)
  saved_state.run_rules(before, after, edit tx)
  tx.broken_rule.map(it => "{it.text()}")
}

const invariant_name = "every dinner has a sound plan and orderly courses"

// Only the rules count here, or the invariant would hide one that had been weakened.
fn is_allowed(
  user_id: Str,
  role: Role = :member,
  from: Dinner = supper(),
  make_edit: fn(edit State),
) -> Bool {
  broken = first_broken(user_id, role, from, make_edit)
  broken is none or broken == invariant_name
}

fn may_edit(
  user_id: Str,
  role: Role = :member,
  from: Dinner = supper(),
  make_edit: fn(edit Dinner),
) -> Bool {
  var edited = copy from
  make_edit(edit edited)
  is_allowed(user_id, role, from, current => current.save("1", edited))
}

test "only an organizer can set someone else's name" {
  expect is_allowed("ann", current => current.names.put("ann", "Ann"))
  expect not is_allowed("bo", current => current.names.put("ann", "Ann"))
  expect is_allowed("bo", :organizer, current => current.names.put("ann", "Ann"))
}

test "only an organizer can add or delete a dinner" {
  another = Private("2", Dinner { details: details("Lunch") })
  role = each(Role.member, Role.organizer)
  expect is_allowed("hana", role, current => current.dinners.put("2", another)) == (role != :member)
  expect is_allowed("hana", role, current => current.dinners.remove("1")) == (role != :member)
}

test "a host can change only their own course" {
  shuffled = sketched("aec db.")
  expect may_edit("hana", it => { it.plan.courses[0].seating = shuffled })
  expect not may_edit("mal", it => { it.plan.courses[0].seating = shuffled })
  expect not may_edit("hana", it => { it.plan.courses[1].seating = shuffled })
  expect not may_edit("hana", it => { it.plan.courses[0].name = "Mine" })
  expect not may_edit("hana", it => { it.plan.pins = sketched("") })
  expect not may_edit("hana", it => { it.plan.guests[guest('z')] = Guest { name: "Zed" } })
  expect not may_edit("hana", it => add_circle(edit it.plan, [guest('a'), guest('b')]))
  expect not may_edit("hana", it => { it.hosts["hana"] = CourseId(2) })
}

test "an organizer stays out of someone else's course, even if they host another" {
  var from = supper()
  if each(true, false) { from.hosts["olga"] = CourseId(2) }
  role = each(Role.organizer, Role.admin)
  changed = sketched(each("acb de.", "abc d.e", "abc d..", "abc def"))
  expect not may_edit("olga", role, from, it => { it.plan.courses[0].seating = changed })
  expect may_edit("olga", role, from, it => { it.plan.courses[1].seating = changed })
  expect may_edit("hana", role, from, it => { it.plan.courses[0].seating = changed })
  expect not may_edit("olga", role, from, it => {
    it.dismiss_host(CourseId(1))
    it.plan.courses[0].seating = changed
  })
}

// Pins d to b's seat, and leaves Hana's course as it's sketched.
fn may_pin_leaving(sketch: Str) -> Bool {
  may_edit("olga", :organizer, it => {
    it.plan.pins = sketched("ad")
    it.plan.courses[0].seating = sketched(sketch)
  })
}

// Takes away the first table's third seat, and leaves Hana's course as it's sketched.
fn may_shrink_leaving(sketch: Str) -> Bool {
  may_edit("olga", :organizer, it => {
    it.plan.tables[TableId(1)].seat_count = 2
    it.plan.courses[0].seating = sketched(sketch)
    it.plan.courses[1].seating = sketched("ad bc.")
  })
}

test "a pin or a smaller table moves only those in a host's course who have to move" {
  expect may_pin_leaving("adc be.") and not may_pin_leaving("ade bc.")
  expect may_shrink_leaving("ab de.") and not may_shrink_leaving("ab ed.")
}

test "a pinned guest has their seat in every course" {
  role = each(Role.member, Role.organizer)
  moved = sketched(each("bac de.", "dbc ae.", ".bc de."))
  expect not may_edit("hana", role, it => { it.plan.courses[0].seating = moved })
  expect not may_edit("hana", role, it => { it.plan.pins = sketched("ab") })
}

test "only listed guests are seated, in seats that exist" {
  unreal = sketched(each("abc dez", "abcf de", "abc de. f"))
  expect not may_edit("olga", :organizer, it => { it.plan.courses[1].seating = unreal })
  expect not may_edit("olga", :organizer, it => { it.plan.guests.swap_remove(guest('b')) })
  expect may_edit("olga", :organizer, it => { it.plan.guests.swap_remove(guest('f')) })
}

fn keep_apart(edit plan: Plan, first: u8, second: u8) {
  plan.apart.push(Pair { first: guest(first), second: guest(second) })
}

test "two guests who are kept apart never share a table" {
  var from = supper()
  keep_apart(edit from.plan, 'b', 'd')
  role = each(Role.member, Role.organizer)
  expect may_edit("hana", role, from, it => { it.plan.courses[0].seating = sketched("adc be.") })
  expect not may_edit("hana", role, from, it => {
    it.plan.courses[0].seating = sketched("abd ce.")
  })

  expect not may_edit("hana", role, it => keep_apart(edit it.plan, 'b', 'c'))
  expect may_edit("hana", role, from, it => it.plan.apart.clear()) == (role != :member)

  // Even with no course, or the next that's added would seat them together.
  expect not may_edit("olga", :organizer, Dinner { ..from, hosts: Map() }, it => {
    it.plan.courses.clear()
    it.plan.pins = sketched("abd")
  })
}

// Keeps a from b, and leaves Hana's course as it's sketched.
fn may_keep_apart_leaving(sketch: Str) -> Bool {
  may_edit("olga", :organizer, it => {
    keep_apart(edit it.plan, 'a', 'b')
    it.plan.courses[0].seating = sketched(sketch)
  })
}

test "keeping two guests apart only unseats one of them in a host's course" {
  expect may_keep_apart_leaving("a.c de.")
  expect not may_keep_apart_leaving(each("a.c deb", "a.. de.", "adc be."))
}

test "a guest who's away for a course has no seat in it, and only an organizer says who is" {
  var from = supper()
  from.plan.courses[0].away.add(guest('f'))
  role = each(Role.member, Role.organizer)
  expect may_edit("hana", role, from, it => { it.plan.courses[0].seating = sketched("acb de.") })
  expect not may_edit("hana", role, from, it => {
    it.plan.courses[0].seating = sketched("abc def")
  })

  expect not may_edit("hana", role, it => { it.plan.courses[0].away.add(guest('b')) })
  expect may_edit("hana", role, it => { it.plan.courses[0].away.add(guest('f')) })
    == (role != :member)
  expect may_edit("hana", role, from, it => it.plan.courses[0].away.clear()) == (role != :member)
}

// Marks a guest as away for one course, and leaves Hana's as it's sketched.
fn may_mark_leaving(letter: u8, course_at: Int, sketch: Str) -> Bool {
  may_edit("olga", :organizer, it => {
    edit missed = it.plan.courses[course_at]
    missed.away.add(guest(letter))
    missed.seating = missed.seating.without(guest(letter))
    it.plan.courses[0].seating = sketched(sketch)
  })
}

test "being away unseats just that guest in just that course, and never a pinned one" {
  expect may_mark_leaving('b', 0, "a.c de.") and may_mark_leaving('b', 1, "abc de.")
  expect not may_mark_leaving('b', 0, each("ac. de.", "a.. de.", "a.c def"))
  expect not may_mark_leaving('b', 1, "a.c de.")
  expect not may_mark_leaving('a', 0, each(".bc de.", "abc de."))
}

type Flaw =
  | second_host
  | host_of_nothing
  | course_twice
  | pin_ignored
  | not_kept_apart
  | seated_though_away

fn Flaw.put_in(self, edit saved: Dinner) {
  match self {
    :second_host => saved.hosts["ivo"] = CourseId(1)
    :host_of_nothing => _ = saved.plan.courses.remove(0)
    :course_twice => saved.plan.courses.push(copy saved.plan.courses[1])
    :pin_ignored => saved.plan.pins = sketched("ab")
    :not_kept_apart => keep_apart(edit saved.plan, 'a', 'b')
    :seated_though_away => saved.plan.courses[0].away.add(guest('b'))
  }
}

test "a course has one id and at most one host, and a host has a course" {
  flaw = each(Flaw.second_host, Flaw.host_of_nothing, Flaw.course_twice)
  expect not may_edit("olga", :organizer, it => flaw.put_in(edit it))
}

test "a dinner that was flawed already gets past the rules, but not the invariants" {
  var from = supper()
  each(Flaw.all).put_in(edit from)
  renamed = Dinner { ..from, details: details("Gala") }
  expect first_broken("olga", :organizer, from, it => it.save("1", renamed)) == invariant_name
}

fn locked_supper() -> Dinner { Dinner { ..supper(), is_locked: true } }

type PlanEdit =
  | seats
  | guest
  | note
  | table
  | pin
  | course_name
  | course_order
  | course_count
  | circle
  | apart
  | away

fn PlanEdit.make_in(self, edit plan: Plan) {
  match self {
    :seats => plan.courses[0].seating = sketched("acb de.")
    :guest => plan.guests[guest('z')] = Guest { name: "Zed" }
    :note => plan.guests[guest('b')].note = "No fish"
    :table => plan.tables[TableId(2)].seat_count = 4
    :pin => plan.pins = sketched("")
    :course_name => plan.courses[1].name = "Cheese"
    :course_order => plan.courses.reverse()
    :course_count => plan.courses.truncate(1)
    :circle => add_circle(edit plan, [guest('a'), guest('b')])
    :apart => keep_apart(edit plan, 'b', 'd')
    :away => plan.courses[0].away.add(guest('f'))
  }
}

test "no part of a locked plan can change, even in the change that unlocks it" {
  (change, is_locked) = (each(PlanEdit.all), each(true, false))
  expect may_edit("hana", :admin, it => change.make_in(edit it.plan))
  expect not may_edit("hana", :admin, from: locked_supper(), it => {
    change.make_in(edit it.plan)
    it.is_locked = is_locked
  })
}

test "only an organizer changes what's brought in, and not while the plan is locked" {
  lunch = BroughtIn { title: "Lunch", date: details("Lunch").date, matched: [], companies: [] }
  (role, is_locked) = (each(Role.member, Role.organizer), each(false, true))
  expect may_edit("hana", role, Dinner { ..supper(), is_locked }, it => {
    it.brought_in["2"] = lunch
  }) == (role != :member and not is_locked)
}

test "a locked dinner can't be deleted" {
  expect not is_allowed("olga", :admin, from: locked_supper(), it => it.dinners.remove("1"))
}

test "only an organizer can lock or unlock a plan, or change a locked dinner's details and hosts" {
  (role, from) = (each(Role.member, Role.organizer), locked_supper())
  is_organizer = role != :member
  expect may_edit("hana", role, it => { it.is_locked = true }) == is_organizer
  expect may_edit("hana", role, from, it => { it.is_locked = false }) == is_organizer
  expect may_edit("hana", role, from, it => { it.details = details("Gala") }) == is_organizer
  expect may_edit("hana", role, from, it => { it.hosts["ivo"] = CourseId(2) }) == is_organizer
}
