// These tests break each rule in `State.rules` on purpose. The mutations never do, so nothing else
// would notice if a rule were weakened or removed.

fn station(code: Code) -> Station {
  Station { details: StationDetails { code, name: "Filler", area: "Filling" } }
}

fn factory() -> State {
  var db = State {}
  db.stations.insert("filler", station("F-1"))
  db
}

// Returns whether the rules let this person make this edit to the factory above.
fn is_allowed(user_id: Str, role: Role, make_edit: fn(edit State)) -> Bool {
  before = factory()
  var after = copy before, tx = saved_state.fake_tx(user_id, Moment.epoch(), role.rank())
  make_edit(edit after)
  saved_state.run_rules(before, after, edit tx)
  tx.broken_rule is none
}

test "only an admin sets someone else's name" {
  role = each(Role.all)
  expect is_allowed("ana", role, db => db.names.put("ana", "Ana"))
  expect is_allowed("bia", role, db => db.names.put("ana", "Ana")) == (role is :admin)
}

test "only engineers change stations, and none is erased" {
  role = each(Role.all)
  expect is_allowed("edu", role, db => db.stations.put(each("filler", "new"), station("F-2")))
    == (role is :engineer | :admin)
  expect not is_allowed("edu", role, db => db.stations.remove("filler"))
}
