import calls { Edit, ExportCall, Seen }
import server/access_test { Customer }
import server/scenarios { anonymous, TestClient }
import server/two_worlds
import ../share/pinning { Question }
import ../share/plan { Circle, CourseId, Guest, Name, Table }
import ./account { joined, signed_in }
import ./apart
import ./circles
import ./courses
import ./dinners { details }
import ./guests
import ./history
import ./main { play }
import ./party { empty_party, Party, seated_party, winter_supper }
import ./people { invited }
import ./seats
import ./tables

// This fails if a user can see or change what's another's, or use what's only for staff. It finds
// each export by itself. If the app is meant to share something, list that here.
test "each route keeps users apart" with scenarios {
  set_time_limit(5m)
  access_test.run(play, set_up_users, [
    :shared("/_calls/account/join"),
    :shared("/_calls/reset/*"),
  ])
}

// The test above lets a `:shared` route send anything. This one plays a scene twice, changing only
// a secret, and fails if any route then sends an outsider something different.
test "only organizers can tell what a member's email address is" with scenarios {
  set_time_limit(10m)
  two_worlds.run(play, worlds => {
    (admin, (bo, _)) = (signed_in("admin"), invited("bo"))
    (outsiders, probes) = ([bo, anonymous()], probes_of(seated_party()))
    _ = worlds.secretly_either(
      owner: admin,
      outsiders: outsiders,
      () => admin.post_call(Server.people.invite("Ann", "ann@example.com", :member)),
      () => admin.post_call(Server.people.invite("Ann", "amy@example.com", :member)),
    )
    probes.send_as(outsiders)
  })
}

test "nobody outside a dinner can tell who its guests are" with scenarios {
  set_time_limit(10m)
  two_worlds.run(play, worlds => {
    (party, other_host) = (seated_party(), empty_party().host("bo", "Main"))
    (outsiders, probes) = ([other_host, joined("mal"), anonymous()], probes_of(party))
    _ = worlds.secretly(
      owner: party.organizer,
      outsiders: outsiders,
      () => party.organizer.post_call(Server.guests.add(party.id, "Greta Garbo")),
    )
    probes.send_as(outsiders)
  })
}

test "nobody outside a dinner can tell that it's locked, rearranged or gone" with scenarios {
  set_time_limit(10m)
  secret = each(News.all)
  two_worlds.run(play, worlds => {
    party = seated_party()
    outsiders = [empty_party().host("bo", "Main"), joined("mal"), anonymous()]
    probes = probes_of(party)
    hidden = match secret {
      :locked => Server.dinners.set_locked(party.id, true)
      :rearranged => party.arranging("Main", "abf ced")
      :gone => Server.dinners.delete(party.id, Seen.of(details("Spring Supper")))
    }

    _ = worlds.secretly(
      owner: party.organizer,
      outsiders: outsiders,
      () => party.organizer.post_call(hidden),
    )
    probes.send_as(outsiders)
  })
}

type News = locked | rearranged | gone

// Calls that would work for a dinner's organizer. Their arguments have to agree with each other, so
// two_worlds can't make them up, and the outsiders send them in the scene.
data Probes {
  plain: List<ExportCall<()>>,
  pin: ExportCall<Question?>,
  guest_edit: ExportCall<Guest>,
  table_edit: ExportCall<Table>,
  course_edit: ExportCall<Name>,
  circle_edit: ExportCall<Circle>,
  bringing_in: ExportCall<Int>,
  keeping_apart: ExportCall<apart.Question?>,
  marking_away: ExportCall<Set<CourseId>>,
}

fn probes_of(party: Party) -> Probes {
  (id, main_id, ada_id, first_id) =
    (party.id, party.course("Main").id, party.guest('a'), party.table_id(1))
  (ada, first) = (Guest { name: "Ada" }, Table { name: "Table 1", seat_count: 3 })
  party.add_circles("ab")
  (circle_id, couple) = (party.plan().circles.keys()[0], party.circle("ab"))
  Probes {
    plain: [
      party.arranging("Main", "abf ced"),
      Server.seats.improve(id, main_id, party.seats_in("abd cef"), party.seats_in("abf ced")),
      party.unpinning('a'),
      Server.guests.remove(id, ada_id, Seen.of(ada)),
      Server.circles.add(id, couple),
      Server.circles.add_pasted(id, "Ada, Greta Garbo"),
      Server.circles.remove(id, circle_id, Seen.of(couple)),
      Server.tables.add(id, 1, 2),
      Server.tables.remove(id, first_id, Seen.of(first)),
    ],
    pin: party.pinning('a', 1, 1),
    guest_edit: Server.guests.update(id, ada_id, Edit.of(ada, Guest { name: "Greta Garbo" })),
    table_edit: Server.tables.update(id, first_id, Edit.of(first, Table {
      ..first,
      seat_count: 2,
    })),
    course_edit: Server.courses.rename(id, main_id, Edit.of<Name>("Main", "Fish")),
    circle_edit: Server.circles.update(id, circle_id, Edit.of(couple, party.circle("abc"))),
    bringing_in: Server.history.bring_in(empty_party("Lunch").id, id),
    keeping_apart: Server.apart.keep(id, ada_id, party.guest('b'), []),
    marking_away: party.marking_away('d', "Dessert"),
  }
}

fn Probes.send_as(self, outsiders: [TestClient]) {
  for outsider in outsiders {
    for call in @plain { _ = outsider.post_call(call) }
    _ = outsider.post_call(@pin)
    _ = outsider.post_call(@guest_edit)
    _ = outsider.post_call(@table_edit)
    _ = outsider.post_call(@course_edit)
    _ = outsider.post_call(@circle_edit)
    _ = outsider.post_call(@bringing_in)
    _ = outsider.post_call(@keeping_apart)
    _ = outsider.post_call(@marking_away)
  }
}

const only_for_organizers: List<Text> = [
  "/_calls/apart/*",
  "/_calls/away/*",
  "/_calls/circles/*",
  "/_calls/courses/*",
  "/_calls/dinners/add",
  "/_calls/dinners/delete",
  "/_calls/dinners/set_locked",
  "/_calls/dinners/update",
  "/_calls/guests/*",
  "/_calls/history/*",
  "/_calls/hosts/*",
  "/_calls/people/*",
  "/_calls/pins/*",
  "/_calls/tables/*",
]

// List what a lower role may use after `except`, so that a route that's added later is refused too.
const only_for_admins = """
  /_calls/people/* except /_calls/people/list /_calls/people/invite /_calls/people/withdraw
  /_calls/people/set_disabled
  """

// This is called for each of two users, on one server. If the test can't make an export work, it
// prints a line to add here, and a release waits for that.
fn set_up_users(name: Str) -> Customer {
  (signed_out, admin) = (joined("old-{name}"), signed_in("admin"))
  expect signed_out.post("/_calls/sign_out", "").status() == 204
  ((clerk, _), (leaver, leaver_id)) =
    (invited("clerk-{name}", :organizer), invited("left-{name}", :organizer))
  Customer {
    people: [host_of_own_dinner(name)],
    staff: [copy admin, copy clerk],  // They may see every user's data.
    staff_only: only_for_organizers,
    refused: [(signed_out, "/_calls/account/my_name"), (clerk, only_for_admins)],
    leavers: [(leaver, admin.new_call(Server.people.set_disabled(leaver_id, true)))],
  }
}

// This makes each call that the access test can't work out by itself. A guest has the host's name,
// by which a leak is recognized.
fn host_of_own_dinner(name: Str) -> TestClient {
  party = seated_party()
  (host, main_id) = (party.host(name, "Main"), party.course("Main").id)
  renaming = Edit.of(details("Spring Supper"), details("Supper with {name}"))
  _ = party.organizer.send(Server.dinners.update(party.id, renaming))
  party.add_guests("Guest of {name}")
  party.serve_before("Main", "Starter")
  host.send(
    Server.seats.improve(party.id, main_id, party.seats_in("abd cef"), party.seats_in("abf ced"))
  )
  _ = party.bring_in(winter_supper())
  (with_fay, without_fay) = (party.seats_in("abf ced"), party.seats_in("ab. ced"))
  host.send(Server.seats.improve(party.id, main_id, with_fay, without_fay, aim: :reunions))
  host.send(party.arranging("Main", "abd cef"))
  party.edit_table(1, seat_count: 3)
  party.organizer.send(Server.tables.add(party.id, 1, 2))
  party.remove_table(3)
  host
}
