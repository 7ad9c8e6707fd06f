import test_tabs { css }
import server/scenarios
import ./main { play }
import ./names { plan_with_namesakes }
import ./party { empty_party }

with scenarios

test "an organizer adds, renames, removes and reorders courses" with test_tabs {
  play(() => {
    party = empty_party()
    tab = party.open(party.organizer, "courses")
    expect tab.texts(css(".course h3")) == ["Starter", "Main", "Dessert"]
    tab.type("New course", "Cheese")
    tab.click("Add the course")
    tab.click("Rename Main")
    tab.type("Name", "Fish")
    tab.click("Save")
    tab.click("Remove Starter")
    tab.click("Remove")
    expect tab.texts(css(".course h3")) == ["Fish", "Dessert", "Cheese"]

    tab.press_in("Move Cheese", "space")
    tab.press("up")
    tab.press("space")
    expect party.plan().courses.map(it => Text(it.name)) == ["Fish", "Cheese", "Dessert"]
  })
}

test "a dinner has at most eight courses, each with its own name" {
  play(() => {
    party = empty_party()
    expect party.add_course("main") fails e and e.message.contains("is already on the list")
    expect party.rename_course("Main", "Dessert") fails e
      and e.message.contains("is already on the list")

    for number in 4..=8 { party.add_course("Course {number}") }

    expect party.add_course("Mints") fails e and e.message == "A dinner can have up to 8 courses."
  })
}

test "a call that's far bigger than any dinner is refused unread" {
  play(() => {
    party = empty_party()
    seats = List.filled_by(4000, at => "[{at},\{\"table_id\":{at},\"number\":1}]").join(",")
    seen = "\{\"id\":1,\"name\":\"Starter\",\"seating\":\{\"seats\":[{seats}]}}"
    body = "\{\"id\":\"{party.id}\",\"seen\":{seen}}"
    expect party.organizer.post("/_calls/courses/remove", body).status() == 413
  })
}

test "a course whose name an older dinner lists twice can keep its spelling" {
  var plan = plan_with_namesakes()
  set_name(edit plan, CourseId(2), "o’brien")
  expect plan.courses.map(it => Text(it.name)) == ["O'Brien", "o’brien"]
}
