// These tests break each rule in `State.rules` on purpose. The mutations never do, so nothing else
// would notice if a rule were weakened or removed.
import ./dinners { details }

fn is_allowed(user_id: Str, role: Role = :member, make_edit: fn(edit State)) -> Bool {
  var before = State {}
  before.dinners.insert("1", Private("1", Dinner { details: details("Supper") }))
  var after = copy before, tx = saved_state.fake_tx(user_id, Moment.epoch(), role.rank())
  make_edit(edit after)
  saved_state.run_rules(before, after, edit tx)
  tx.broken_rule is none
}

test "only an organizer can set someone else's name" {
  expect is_allowed("ann", current => current.names.put("ann", "Ann"))
  expect not is_allowed("bo", current => current.names.put("ann", "Ann"))
  expect is_allowed("bo", :organizer, current => current.names.put("ann", "Ann"))
}

test "only an organizer can add or delete a dinner" {
  another = Private("2", Dinner { details: details("Lunch") })
  role = each(Role.member, Role.organizer)
  expect is_allowed("ann", role, current => current.dinners.put("2", another)) == (role != :member)
  expect is_allowed("ann", role, current => current.dinners.remove("1")) == (role != :member)
}
