// The dinner that most scenes start from, and the steps that they share. A step such as `pin` is
// taken by the organizer, on the plan as it is just then. One such as `pinning` only makes up the
// call, so that a scene can send it late, or as someone else.
import calls { Edit, ExportCall, Seen }
import test_tabs { BrowserTab, css }
import server/scenarios { TestClient }
import ../share/pinning { Question }
import ../share/plan { Circle, Course, CourseId, Guest, Name, Plan, SeatCount, Table }
import ../share/seating { GuestId, Seat, TableId }
import ../share/tally
import ./account { signed_in }
import ./dinners { details }
import ./people { invited }
import ./apart
import ./away
import ./circles
import ./courses
import ./guests
import ./seats
import ./tables
import ./history
import ./hosts
import ./pins

pub data Party { organizer: TestClient, id: Text }

pub fn empty_party(title: Str = "Spring Supper") -> Party {
  organizer = signed_in("admin")
  id = organizer.send(Server.dinners.add(details(title)))
  Party { organizer, id }
}

// `names` has a guest on each line. Nobody is seated yet.
pub fn party_of(
  names: Str,
  table_count: Int = 2,
  seat_count: Int = 3,
  title: Str = "Spring Supper",
) -> Party {
  party = empty_party(title)
  party.add_guests(names)
  party.organizer.send(Server.tables.add(party.id, table_count, seat_count))
  party
}

// Lines such as "G1" to "G60".
pub fn numbered_names(prefix: Str, count: Int) -> Text {
  List.filled_by(count, at => "{prefix}{at + 1}").join("\n")
}

// Six guests and two tables of three.
pub fn small_party() -> Party { party_of("Ada\nBen\nCy\nDot\nEli\nFay") }

pub const course_names: List<Text> = ["Starter", "Main", "Dessert"]

// What `seated_party` starts with in those courses.
pub const as_seated: List<Text> = ["abc def", "abd cef", "aeb cf."]

// Ada and Ben share a table three times, and Fay does twice each with Cy and with Eli. That leaves
// 12 meetings of the 16 pairings. Dot has no seat for dessert.
pub fn seated_party() -> Party {
  party = small_party()
  for at, name in course_names { party.seat(name, as_seated[at]) }
  party
}

// Another dinner, which has four of those guests and a stranger.
pub fn winter_supper() -> Party {
  winter = party_of("Zed\nFay\nCy\nBen\nADA", title: "Winter Supper")
  winter.seat("Starter", "acz bf.")
  winter
}

// Bo hosts Main, and no other course has a host.
pub fn party_and_bo() -> (Party, TestClient) {
  party = seated_party()
  bo = party.host("bo", "Main")
  (party, bo)
}

// The meetings, the repeats, any reunions, and how many people each guest meets.
pub fn figures(tab: BrowserTab) -> List<Text> { tab.texts(css(".figures dd")) }

// Chooses guests in a field that takes several, by typing the start of each name.
pub fn pick(tab: BrowserTab, field: Str, names: [Str]) {
  for name in names {
    tab.type(field, name)
    tab.press("enter")
  }
}

pub fn show_course(tab: BrowserTab, name: Str) { tab.click(css(".course-name", text: name)) }

// Presses "Seat them for me" in each of a new dinner's courses.
pub fn fill_in_turn(tab: BrowserTab) {
  for name in course_names {
    show_course(tab, name)
    tab.click("Seat them for me")
  }
}

pub fn Party.plan(self) -> Plan { @organizer.send(Server.dinners.board(@id)).plan }

pub fn Party.course(self, name: Str) -> Course {
  @plan().courses.first_where(it => it.name == name) else panic("no such course")
}

pub fn Party.table_id(self, number: Int) -> TableId { @plan().tables.keys()[number - 1] }

pub fn Party.open(self, person: TestClient, section: Str) -> BrowserTab {
  person.open_tab("/dinners/{@id}?show={section}")
}

// Invites a new member, and gives them a course.
pub fn Party.host(self, name: Str, course_name: Str) -> TestClient {
  (member, member_id) = invited(name)
  @give(course_name, member_id)
  member
}

pub fn Party.give(self, course_name: Str, host_id: Text?) {
  course_id = @course(course_name).id
  was = @organizer.send(Server.dinners.board(@id)).hosts.get(course_id).map(it => Text(it.id))
  _ = @organizer.send(Server.hosts.choose(@id, course_id, Edit.of(was, host_id)))
}

pub fn Party.guest(self, initial: u8) -> GuestId { with_initial(@plan(), initial) }

fn with_initial(plan: Plan, initial: u8) -> GuestId {
  plan.guests.keys().first_where(id => initial_of(plan, id)[0] == initial)
    else panic("no such guest")
}

fn initial_of(plan: Plan, id: GuestId) -> Text { plan.guest_name(id).first_bytes(1).lower_ascii() }

pub fn Party.set_locked(self, is_locked: Bool) {
  @organizer.send(Server.dinners.set_locked(@id, is_locked))
}

pub fn Party.add_guests(self, names: Str) { @organizer.send(Server.guests.add(@id, names)) }

pub fn Party.edit_guest(self, initial: u8, name: Name, note: Str = "") {
  guest_id = @guest(initial)
  change = Edit.of(@plan().guests[guest_id], Guest { name, note })
  _ = @organizer.send(Server.guests.update(@id, guest_id, change))
}

pub fn Party.strike_off(self, initial: u8) {
  guest_id = @guest(initial)
  @organizer.send(Server.guests.remove(@id, guest_id, Seen.of(@plan().guests[guest_id])))
}

pub fn Party.edit_table(self, number: Int, name: Name? = none, seat_count: SeatCount? = none) {
  table_id = @table_id(number)
  was = @plan().tables[table_id]
  wanted = Table { name: name else was.name, seat_count: seat_count else was.seat_count }
  _ = @organizer.send(Server.tables.update(@id, table_id, Edit.of(was, wanted)))
}

pub fn Party.remove_table(self, number: Int) {
  table_id = @table_id(number)
  @organizer.send(Server.tables.remove(@id, table_id, Seen.of(@plan().tables[table_id])))
}

pub fn Party.add_course(self, name: Name) { @organizer.send(Server.courses.add(@id, name)) }

pub fn Party.rename_course(self, name: Str, new_name: Name) {
  course = @course(name)
  _ = @organizer.send(Server.courses.rename(@id, course.id, Edit.of(course.name, new_name)))
}

pub fn Party.serve_before(self, name: Str, next_name: Str) {
  @organizer.send(Server.courses.reorder(@id, @course(name).id, @course(next_name).id))
}

pub fn Party.remove_course(self, name: Str) {
  @organizer.send(Server.courses.remove(@id, Seen.of(@course(name))))
}

// A sketch such as "ab. cde" has a word for each table, with a guest's initial or a dot per seat.
pub fn Party.sketches(self) -> List<Text> {
  plan = @plan()
  plan.courses.map(course => {
    words = plan.tables.keys().map(table_id => {
      sitters = plan.seats_at(table_id).map(seat => course.seating.guest_in(seat))
      sitters.map(sitter => sitter.map(id => initial_of(plan, id)) else ".").join("")
    })

    words.join(" ")
  })
}

pub fn Party.seats_in(self, sketch: Str) -> Map<GuestId, Seat> {
  (plan, initials) = (@plan(), sketch.replace(" ", ""))
  var taken = Map<GuestId, Seat>()
  for at, seat in plan.seats() {
    if initials[at] != '.' { taken[with_initial(plan, initials[at])] = seat }
  }

  taken
}

pub fn Party.arranging(self, course_name: Str, sketch: Str) -> ExportCall<()> {
  course = @course(course_name)
  Server.seats.arrange(@id, course.id, course.seating.seats, @seats_in(sketch))
}

pub fn Party.seat(self, course_name: Str, sketch: Str) {
  @organizer.send(@arranging(course_name, sketch))
}

// A pin that agrees to the moves that it would make just now.
pub fn Party.pinning(self, initial: u8, table_number: Int, number: Int) -> ExportCall<Question?> {
  (guest_id, seat) = (@guest(initial), Seat { table_id: @table_id(table_number), number })
  plan = @plan()
  agreed = pinning.question(plan, Map(), guest_id, seat).moves()
  Server.pins.pin(@id, guest_id, Seen.of(plan.pins.seat_of(guest_id)), seat, agreed)
}

pub fn Party.pin(self, initial: u8, table_number: Int, number: Int) {
  expect @organizer.send(@pinning(initial, table_number, number)) is none
}

pub fn Party.unpinning(self, initial: u8) -> ExportCall<()> {
  guest_id = @guest(initial)
  Server.pins.unpin(@id, guest_id, Seen.of(@plan().pins.seat_of(guest_id)))
}

pub fn Party.unpin(self, initial: u8) { @organizer.send(@unpinning(initial)) }

pub fn Party.circle(self, initials: Str) -> Circle {
  plan = @plan()
  Circle { guests: Set.of(initials.bytes.map(initial => with_initial(plan, initial))) }
}

// `circles` has a word of initials for each circle.
pub fn Party.add_circles(self, circles: Str) {
  for word in circles.words() { @organizer.send(Server.circles.add(@id, @circle(word))) }
}

pub fn Party.bring_in(self, source: Party) -> Int {
  @organizer.send(Server.history.bring_in(@id, source.id))
}

// `pair` is two initials. The second gives way, in the courses in which they'd have to just now.
pub fn Party.keeping_apart(self, pair: Str) -> ExportCall<apart.Question?> {
  plan = @plan()
  (staying, yielding) = (with_initial(plan, pair[0]), with_initial(plan, pair[1]))
  shared = plan.courses.filter(it => tally.are_together(it.seating, staying, yielding))
  Server.apart.keep(@id, staying, yielding, shared.map(it => it.id))
}

pub fn Party.keep_apart(self, pair: Str) { expect @organizer.send(@keeping_apart(pair)) is none }

// `missing` has a word for each of the courses that the guest misses.
pub fn Party.marking_away(self, initial: u8, missing: Str) -> ExportCall<Set<CourseId>> {
  (guest_id, missed) = (@guest(initial), missing.words().list().map(it => @course(it).id))
  Server.away.set_courses(@id, guest_id, Edit.of(@plan().missed_by(guest_id), Set.of(missed)))
}

pub fn Party.mark_away(self, initial: u8, missing: Str) {
  _ = @organizer.send(@marking_away(initial, missing))
}

// The initials of those who are away, for each course.
pub fn Party.away(self) -> List<Text> {
  plan = @plan()
  plan.courses.map(course => course.away.map(id => initial_of(plan, id)).sorted().join(""))
}
