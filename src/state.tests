// These tests break each rule in `State.rules` on purpose. The mutations never do, so nothing else
// would notice if a rule were weakened or removed.

fn good(name: Str) -> Good {
  Good { details: Details { name, unit: "bar", units: "bars", picture: :parcel } }
}

fn sample_state() -> State {
  var sample = State {}
  sample.goods.insert("chocolate", good("chocolate"))
  sample
}

// Returns whether the rules let `user_id` make this edit to the sample. Sam is the only steward.
fn is_allowed(user_id: Str, make_edit: fn(edit State)) -> Bool {
  before = sample_state()
  role = if user_id == "sam" { Role.steward } else { Role.crew }
  var after = copy before, tx = saved_state.fake_tx(user_id, Moment.epoch(), role.rank())
  make_edit(edit after)
  saved_state.run_rules(before, after, edit tx)
  tx.broken_rule is none
}

test "only a steward can set someone else's name" {
  expect is_allowed(each("ann", "sam"), db => db.names.put("ann", "Ann"))
  expect not is_allowed("bo", db => db.names.put("ann", "Ann"))
}

test "only a steward changes a good, and none is removed" {
  expect is_allowed("sam", db => db.goods.put("honey", good("honey")))
  expect not is_allowed("ann", db => db.goods.put(each("honey", "chocolate"), good("honey")))
  expect not is_allowed("sam", db => db.goods.remove("chocolate"))
}
