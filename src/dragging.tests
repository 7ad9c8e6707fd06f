// These scenes drag guests about a room that's too big for the window.
import test_tabs { BoundingBox, BrowserTab, css }
import server/scenarios { wait }
import ./main { play }
import ./party { numbered_names, Party, party_of }
import ./seats

with scenarios, test_tabs

// G1 to G60 are seated for Starter, in that order, at ten tables of six.
fn sixty_seated() -> Party {
  party = party_of(numbered_names("G", 60), table_count: 10, seat_count: 6)
  plan = party.plan()
  in_order = Map.of(List.filled_by(60, at => at), at => (plan.guests.keys()[at], plan.seats()[at]))
  party.organizer.send(Server.seats.arrange(party.id, plan.courses[0].id, Map(), in_order))
  party
}

// Who isn't in the seat that they began in.
fn moved(party: Party) -> List<Text> {
  plan = party.plan()
  (guests, seats) = (plan.guests.keys(), plan.seats())
  List
    .filled_by(60, at => at)
    .filter(at => plan.courses[0].seating.seat_of(guests[at]) != seats[at])
    .map(at => plan.guest_name(guests[at]))
}

fn drag_to_middle(tab: BrowserTab, guest: Str, target: Str) {
  box = tab.bounding_box(target)
  tab.point_at(guest, 20.0, 20.0)
  tab.pointer_down()
  tab.point_at(target, box.width / 2.0, box.height / 2.0)
  expect tab.texts(css(".dragged")) == [Text(guest)]
  tab.pointer_up()
}

test "letting go over the top bar moves nobody, and over a guest who's in view swaps the two" {
  play(() => {
    party = sixty_seated()
    tab = party.open(party.organizer, "seating")
    tab.resize(1280, 900)
    tab.scroll_by(css("h1"), 0.0, 700.0)
    drag_to_middle(tab, "G44", "People")
    expect moved(party) == [] and tab.is_disabled("Undo")
    drag_to_middle(tab, "G44", "G26")
    expect moved(party) == ["G26", "G44"] and tab.is_enabled("Undo")
  })
}

data Spot { x: F64, y: F64 }

fn holds(box: BoundingBox, spot: Spot) -> Bool {
  box.x <= spot.x < box.x + box.width and box.y <= spot.y < box.y + box.height
}

// A mouse or a finger that drags one guest.
data Hand { tab: BrowserTab, is_finger: Bool, guest: Text }

fn Hand.pick_up(self) {
  if @is_finger {
    @tab.finger_down(@guest, 20.0, 20.0)
    wait(1s)
  } else {
    @tab.point_at(@guest, 20.0, 20.0)
    @tab.pointer_down()
    @tab.point_at(@guest, 40.0, 20.0)
  }

  expect @tab.texts(css(".dragged")) == [@guest]
}

fn Hand.go_to(self, spot: Spot) {
  from = @tab.bounding_box(@guest)
  (x, y) = (spot.x - from.x, spot.y - from.y)
  if @is_finger { @tab.finger_move(@guest, x, y) } else { @tab.point_at(@guest, x, y) }
}

fn Hand.let_go(self) {
  if @is_finger { @tab.finger_up() } else { @tab.pointer_up() }
}

// The top bar, the links that a narrow window has along the bottom, and a notice.
const covers: List<Text> = [".shell > header", ".shell nav", ".toasts"]

test "a drop counts exactly where a seat shows, whatever covers the plan, by mouse or by touch" {
  set_time_limit(3m)
  ((width, height), is_finger) = (each((560, 600), (360, 640)), each(false, true))
  play(() => {
    party = sixty_seated()
    party.pin('g', 1, 1)
    tab = party.open(party.organizer, "seating")
    tab.resize(width, height)
    hand = Hand { tab, is_finger, guest: "G27" }
    var tried = Set<Text?>()  // what covered the seats that were let go over
    for y in [10, 40, 90, 200, height - 170, height - 110, height - 80, height - 45, height - 10] {
      for name in ["G2", "G1", "Done"] { tab.click(name) }  // The notice says that G1 is pinned.
      tab.scroll_by(css(".floor"), 0.0, tab.bounding_box(hand.guest).y - F64(height) / 2.0)
      hand.pick_up()
      spot = Spot { x: tab.bounding_box(css(".place:has([aria-label=G2])")).x + 30.0, y: F64(y) }
      hand.go_to(spot)
      under = tab.bounding_boxes(css(".place")).find_where(it => holds(it, spot))
      cover = covers.first_where(it => holds(tab.bounding_box(css(it)), spot))
      hand.let_go()

      if under is not none { tried.add(cover) }
      if under is some(at) and cover is none {
        expect Set.of(moved(party)) == Set.of([hand.guest, "G{at + 1}"])
        tab.click("Undo")
      }

      expect moved(party) == [] and tab.is_disabled("Undo")
      wait(10s)
    }

    expect tried.has(none) and covers.all(it => tried.has(it))
  })
}

test "dragging near the top or the bottom scrolls, even over a bar" {
  ((width, height), is_finger) = each(((1280, 900), false), ((360, 640), true))
  play(() => {
    party = sixty_seated()
    tab = party.open(party.organizer, "seating")
    tab.resize(width, height)
    hand = Hand { tab, is_finger, guest: "G27" }
    tab.scroll_by(css("h1"), 0.0, tab.bounding_box(hand.guest).y - F64(height) / 2.0)
    hand.pick_up()
    for (y, direction) in [(10, 1.0), (height - 10, -1.0)] {
      before = tab.bounding_box(hand.guest).y
      hand.go_to(Spot { x: 100.0, y: F64(y) })
      wait(200ms)
      expect (tab.bounding_box(hand.guest).y - before) * direction > 50.0
    }
  })
}
