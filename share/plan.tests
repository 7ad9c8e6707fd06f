import ./seating { sketched }

// Makes a plan from a sketch of each course. The first one gives the tables' sizes.
pub fn plan_of(sketches: [Str], pins: Str = "", guest_count: Int = 6) -> Plan {
  var plan = Plan { pins: sketched(pins) }
  for number in 1..=guest_count {
    plan.guests[GuestId(number)] = Guest { name: "Guest {number}" }
  }

  for at, word in sketches[0].words().list() {
    plan.tables[TableId(at + 1)] = Table { name: "Table {at + 1}", seat_count: word.size }
  }

  for at, sketch in sketches {
    plan.courses.push(Course {
      id: CourseId(at + 1),
      name: "Course {at + 1}",
      seating: sketched(sketch),
    })
  }

  plan
}
