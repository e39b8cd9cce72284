// These tests break each rule in `State.rules` on purpose. The routes never do, so nothing else
// would notice if a rule were weakened or removed.
import ./layout { lay_out }

// Returns whether the rules let `user_id` make this edit, starting from a State in which Ann has
// one run.
fn is_allowed(user_id: Str, make_edit: fn(edit State)) -> Bool {
  var before = State {}
  add_run(edit before, "ann", 0)
  var after = copy before, tx = saved_state.fake_tx(user_id, Moment.epoch())
  make_edit(edit after)
  saved_state.run_rules(before, after, edit tx)
  tx.broken_rule is none
}

fn run_from(manifest_text: Str, sample_count: Size = 0) -> Run {
  Run {
    created_at: Moment.epoch(),
    manifest: attachments.fake_file(manifest_text),
    protocol: :elisa,
    max_plates: none,
    sample_count,
    layout: Frozen.of(lay_out([], :elisa, none)),
  }
}

fn add_run(edit state: State, owner: Str, number: Int) {
  state.runs.put((owner, "{number}"), Private(owner, run_from("first")))
}

test "a technician can add or remove only their own runs" {
  expect is_allowed("ann", state => state.runs.remove(("ann", "0")))
  expect not is_allowed("bo", state => state.runs.remove(("ann", "0")))
  expect not is_allowed("bo", state => add_run(edit state, "ann", 1))
}

test "a run belongs to the technician who made it" {
  run = Private("ann", run_from("first"))
  expect not is_allowed("bo", state => state.runs.insert(("bo", "1"), run))
}

test "a saved run never changes" {
  run = Private("ann", run_from("second"))
  expect not is_allowed("ann", state => state.runs.put(("ann", "0"), run))
}

test "a technician has at most 10,000 runs" {
  expect is_allowed("ann", state => for i in 1..10_000 { add_run(edit state, "ann", i) })
  expect not is_allowed("ann", state => for i in 1..10_001 { add_run(edit state, "ann", i) })
}

test "a technician has at most 1,000,000 samples in all" {
  extra = each(0, 1)
  is_saved = is_allowed("ann", state => {
    state.runs.put(("ann", "1"), Private("ann", run_from("first", 600_000)))
    state.runs.put(("ann", "2"), Private("ann", run_from("first", 400_000 + extra)))
  })

  expect is_saved == (extra == 0)
}

test "a removed member's runs are deleted, and nobody else's are" {
  var state = State {}, tx = saved_state.fake_tx("ann", Moment.epoch())
  for owner in ["ann", "bo"] { add_run(edit state, owner, 0) }
  state.remove_member(edit tx, "ann")
  expect state.runs.size() == 1 and state.runs.has(("bo", "0"))
}
