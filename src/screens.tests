// These scenes check where things are drawn, on a dinner that's too big for the window.
import calls { Edit }
import test_tabs { BrowserTab, css, role }
import server/scenarios
import ../share/plan { Guest, Name, Table }
import ./account
import ./circles
import ./main { play }
import ./party { numbered_names, Party, party_of, pick, small_party }
import ./seats

with scenarios, test_tabs

// Thirty guests, four tables of eight, and as many courses as a dinner can have.
fn eight_course_party() -> Party {
  party = party_of(numbered_names("Guest ", 30), table_count: 4, seat_count: 8)
  for number in 4..=8 { party.add_course("Course {number}") }

  party
}

test "the host of the last of eight courses can see which one they're arranging" {
  play(() => {
    party = eight_course_party()
    tab = party.open(party.host("hana", "Course 8"), "seating")
    tab.resize(1280, 800)
    (row, own) = (tab.bounding_box(css(".courses")), tab.bounding_box(css(".host.own")))
    expect own.x + own.width <= row.x + row.width
  })
}

// Gives the first guest, table and course, and its host, names that are as long as they can be.
fn lengthen_names(party: Party) {
  long = Name("Montgomery".repeat(6))
  party.edit_guest('g', long, note: "No shellfish. ".repeat(14))
  party.edit_table(1, name: long)
  party.rename_course("Starter", long)
  _ = party.host("hana", long).send(Server.account.rename(Edit.of("hana", "Fotheringay".repeat(9))))
}

test "no section and no course is off to the side, whatever the window and the names" {
  set_time_limit(3m)
  has_long_names = each(false, true)
  play(() => {
    party = eight_course_party()
    party.organizer.send(Server.circles.add_pasted(party.id, "Guest 1, Guest 2"))
    if has_long_names { lengthen_names(party) }
    tab = party.open(party.organizer, "seating")
    for width in [1920, 1280, 850, 600, 360] {
      tab.resize(width, 800)
      for section in ["Seating", "Guests", "Relations", "Tables", "Courses", "Print"] {
        tab.click(role(:tab, name: section))
        for part in ["html", "[role=tablist]", "[role=tab]"] {
          expect not tab.overflows_horizontally(css(part))
        }
      }
    }
  })
}

test "a card still says where to go for a course that's named after its dish" {
  play(() => {
    party = small_party()
    party.seat("Main", "abc def")
    party.rename_course("Main", "Pan-roasted halibut with samphire")
    tab = party.open(party.organizer, "print")
    tab.resize(1280, 800)
    seats = tab.bounding_boxes(css(".sheet dd"))
    expect seats[1].height == seats[0].height
  })
}

fn name_of_size(size: Int) -> Name { "Halibut with samphire. ".repeat(3).first_bytes(size) }

test "each line of a card fits it and reads across, however long the course's and table's names" {
  table_size = each(7, 25, 60)
  play(() => {
    party = small_party()
    party.edit_table(1, name: name_of_size(table_size))
    for size in [12, 18, 26, 34, 60] {
      party.add_course(name_of_size(size))
      party.seat(name_of_size(size), "abc def")
    }

    tab = party.open(party.organizer, "print")
    tab.set_printing(true)
    for width in [1280, 720] {
      tab.resize(width, 800)
      expect not tab.overflows_horizontally(css(".sheet dl"))
      expect tab.bounding_boxes(css(".sheet dt, .sheet dd")).all(it => it.width > it.height)
    }
  })
}

// Chooses the first guest, and tabs through the seats as far as the last.
fn check_each_seat_shows(tab: BrowserTab) {
  tab.click(css(".queue .seat:first-child"))
  tab.focus("Table 2, seat 1, empty")
  for _ in 0..23 {
    tab.press("tab")
    expect not tab.bounding_box(css(".seat:focus")).overlaps(tab.bounding_box(css(".guest-bar")))
  }

  expect tab.is_focused("Table 4, seat 8, empty")
  tab.press("escape")
}

test "the chosen guest's bar doesn't hide the seat that the keyboard is on" {
  play(() => {
    party = eight_course_party()
    tab = party.open(party.organizer, "seating")
    tab.resize(1280, 800)
    check_each_seat_shows(tab)
  })
}

test "every seat can be seen past the chosen guest's bar, whatever the window and the bar's text" {
  set_time_limit(3m)
  (width, height) = each((1280, 600), (850, 800), (600, 800), (360, 640))
  play(() => {
    party = eight_course_party()
    lengthen_names(party)
    tab = party.open(party.host("ivo", "Main"), "seating")
    tab.resize(width, height)
    check_each_seat_shows(tab)
  })
}

// Seats the first two guests side by side in every course.
fn seat_a_pair(party: Party) {
  plan = party.plan()
  pair = Map.of([0, 1], at => (plan.guests.keys()[at], plan.seats()[at]))
  for course in plan.courses {
    party.organizer.send(Server.seats.arrange(party.id, course.id, Map(), pair))
  }
}

test "a pin's question about eight courses can be read from top to bottom on a phone" {
  set_time_limit(3m)
  (section, has_long_names) = (each("guests", "seating"), each(false, true))
  play(() => {
    party = eight_course_party()
    seat_a_pair(party)
    if has_long_names { lengthen_names(party) }
    tab = party.open(party.organizer, section)
    tab.resize(360, 640)
    if section == "seating" { tab.click("Guest 2") }
    tab.click("Pin Guest 2")
    tab.type("Seat", "Seat 1")
    tab.click("Pin")

    (frame, title) = (css("dialog:has(> .pin-question)"), css(".pin-question h2"))
    (box, lines) = (tab.bounding_box(frame), tab.bounding_boxes(css(".pin-question li")))
    expect box.x >= 0.0 and box.x + box.width <= 360.0
    expect box.y >= 0.0 and box.y + box.height <= 640.0
    expect tab.is_focused(title) and tab.bounding_box(title).y >= box.y
    expect not tab.overflows_horizontally(frame) and lines.size == 16
    for at in 1..lines.size { expect lines[at].y >= lines[at - 1].y + lines[at - 1].height }

    tab.scroll_by(frame, 0.0, 5000.0)
    buttons = tab.bounding_box(css(".pin-question footer"))
    expect buttons.y + buttons.height <= box.y + box.height
    tab.click("Agree and pin")
    expect party.plan().pins.seats.size == 1
  })
}

fn is_on_a_phone(box: test_tabs.BoundingBox) -> Bool {
  box.x >= 0.0 and box.x + box.width <= 360.0 and box.y >= 0.0 and box.y + box.height <= 640.0
}

test "a guest with the longest name is marked as away for eight courses on a phone" {
  set_time_limit(3m)
  section = each("guests", "seating")
  play(() => {
    party = eight_course_party()
    seat_a_pair(party)
    lengthen_names(party)
    (tab, name) = (party.open(party.organizer, section), "Montgomery".repeat(6))
    tab.resize(360, 640)
    if section == "seating" {
      tab.click(css(".floor .name", text: name))
    } else {
      tab.type("Search", "Mont")
    }

    tab.click("Say when {name} is away")
    for number in 1..=8 { tab.click(css(".away-form label:nth-of-type({number})")) }

    frame = css("dialog:has(.away-form)")
    expect is_on_a_phone(tab.bounding_box(frame)) and not tab.overflows_horizontally(frame)
    expect tab.count(css(".away-form li")) == 8
    tab.scroll_by(frame, 0.0, 5000.0)
    expect is_on_a_phone(tab.bounding_box(css(".away-form footer")))
    tab.click("Save")
    expect party.away() == List.filled(8, Text("m")) and not tab.overflows_horizontally(css("html"))
  })
}

test "guests with the longest names are kept apart on a phone, in a question about eight courses" {
  set_time_limit(3m)
  play(() => {
    (party, earlier) = (eight_course_party(), eight_course_party())
    for dinner in [party, earlier] { seat_a_pair(dinner) }
    expect party.bring_in(earlier) == 30
    party.organizer.send(Server.circles.add_pasted(party.id, "Guest 1, Guest 2, Guest 3"))
    lengthen_names(party)
    tab = party.open(party.organizer, "relations")
    tab.resize(360, 640)
    pick(tab, "Two guests to keep apart", ["Montgomery", "Guest 2"])
    expect not tab.overflows_horizontally(css("html"))
    tab.click("Keep them apart")

    frame = css("dialog:has(> .apart-question)")
    expect is_on_a_phone(tab.bounding_box(frame)) and not tab.overflows_horizontally(frame)
    expect is_on_a_phone(tab.bounding_box(css(".apart-question h2")))
      and tab.count(css(".apart-question li")) == 8
    tab.click(css(".apart-question label", text: "Guest 2"))
    tab.scroll_by(frame, 0.0, 5000.0)
    expect is_on_a_phone(tab.bounding_box(css(".apart-question footer")))
    tab.click("Agree and keep apart")
    expect tab.count(css(".apart li")) == 1
    for part in ["html", ".circles", ".apart", ".sources"] {
      expect not tab.overflows_horizontally(css(part))
    }
  })
}
