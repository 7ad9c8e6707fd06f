import test_tabs { css, role }
import server/scenarios { anonymous, becomes_true }
import ./main { play }
import ./party { empty_party, small_party }
import ./people { invited }
import ./dinners

with scenarios

test "a member sees a dinner only while they host one of its courses" with test_tabs {
  play(() => {
    (party, (hana, _)) = (empty_party(), invited("hana"))
    _ = empty_party()
    board = Server.dinners.board(party.id)
    expect hana.send(board) fails e and e.kind is :not_found
    expect anonymous().send(board) fails e and e.kind is :signed_out

    office = party.open(party.organizer, "courses")
    office.click("Choose a host for Main")
    office.type("Host", "han")
    office.click(role(:option, name: "hana (hana@example.com)"))
    office.click("Save")
    expect office.texts(css(".host-name")) == ["No host yet", "hana", "No host yet"]

    tab = hana.open_tab("/")
    expect tab.texts(css(".dinners .badge")) == ["You host: Main"]
      and tab.count(css(".dinners li")) == 1
    tab.click("Spring Supper")
    expect not tab.is_visible("Tables") and not tab.is_visible("Manage the dinner")

    office.click("Choose a host for Main")
    office.type("Host", "")
    office.press_in("Host", "tab")
    office.click("Save")
    expect becomes_true(5s, () => tab.has_text(css("h1"), "you aren't one of its hosts"))
  })
}

test "nobody hosts two courses of a dinner, and a course's new host replaces the old" {
  play(() => {
    party = empty_party()
    (hana, ivo) = (party.host("hana", "Main"), party.host("ivo", "Main"))
    expect hana.send(Server.dinners.board(party.id)) fails e and e.kind is :not_found

    ivo_id = copy ivo.send(Server.dinners.board(party.id)).hosts.values()[0].id
    expect party.give("Dessert", ivo_id) fails e
      and e.message == "ivo already hosts a course of this dinner."
  })
}

test "a course can't be given to an account that's disabled or doesn't exist" {
  play(() => {
    (party, (_, hana_id)) = (empty_party(), invited("hana"))
    party.organizer.send(Server.people.set_disabled(hana_id, true))
    for host_id in [hana_id, Text("nobody")] {
      expect party.give("Main", host_id) fails e and e.message.contains("disabled or removed")
    }
  })
}

test "a host whose course is removed no longer sees the dinner" {
  play(() => {
    party = empty_party()
    hana = party.host("hana", "Main")
    party.remove_course("Main")
    expect hana.send(Server.dinners.list()).is_empty()
  })
}

test "an organizer who is demoted keeps only the course that they host" {
  play(() => {
    (party, other, (olga, olga_id)) = (small_party(), empty_party(), invited("olga", :organizer))
    party.give("Main", olga_id)
    party.organizer.send(Server.people.set_role(olga_id, :member))
    expect olga.send(Server.dinners.list()).map(it => Text(it.id)) == [party.id]
    expect olga.send(Server.dinners.board(other.id)) fails e and e.kind is :not_found
    expect olga.send(party.arranging("Starter", "abc def")) fails e and e.kind is :forbidden
    olga.send(party.arranging("Main", "abc def"))
  })
}

test "a host whose account is disabled stays listed, but can't arrange their course" {
  play(() => {
    (party, (hana, hana_id)) = (small_party(), invited("hana"))
    party.give("Main", hana_id)
    party.organizer.send(Server.people.set_disabled(hana_id, true))
    shown = party.organizer.send(Server.dinners.board(party.id))
    expect shown.hosts.get(party.course("Main").id)?.name == "hana"
    expect hana.send(party.arranging("Main", "abc def")) fails e and e.kind is :signed_out
  })
}
