// These tests break each rule in `State.rules` on purpose. The routes never do, so nothing else
// would notice if a rule were weakened or removed.
import ./helpers { bca, elisa, samples_in_groups }
import ./layout { lay_out }
import ./manifest { Sample }

// Returns the first rule that `user_id` breaks by making this edit, starting from a State in which
// Ann has one run.
fn broken_rule(user_id: Str, make_edit: fn(edit State)) -> Text? {
  var before = State {}
  add_run(edit before, "ann", 0)
  var after = copy before, tx = saved_state.fake_tx(user_id, Moment.epoch())
  make_edit(edit after)
  saved_state.run_rules(before, after, edit tx)
  tx.broken_rule.map(rule => "{rule}")
}

fn is_allowed(user_id: Str, make_edit: fn(edit State)) -> Bool {
  broken_rule(user_id, make_edit) is none
}

fn run_from(manifest_text: Str, samples: [Sample] = [], max_plates: PlateLimit? = none) -> Run {
  Run {
    created_at: Moment.epoch(),
    manifest: attachments.fake_file(manifest_text),
    protocol_name: "elisa",
    protocol: Frozen.of(elisa),
    max_plates,
    sample_count: samples.size,
    layout: Frozen.of(lay_out(samples, elisa, max_plates)),
  }
}

fn add_run(edit state: State, owner: Str, number: Int) {
  state.runs.put((owner, "{number}"), Private(owner, run_from("first")))
}

test "a technician can add or remove only their own runs" {
  expect is_allowed("ann", state => state.runs.remove(("ann", "0")))
  expect not is_allowed("bo", state => state.runs.remove(("ann", "0")))
  expect broken_rule("bo", state => add_run(edit state, "ann", 1))
    == "a technician can add or remove only their own runs"
}

test "a run belongs to the technician who made it" {
  run = Private("ann", run_from("first"))
  expect broken_rule("bo", state => state.runs.insert(("bo", "1"), run))
    == "a run belongs to the technician who made it"
}

test "a saved run never changes" {
  run = Private("ann", run_from("second"))
  expect not is_allowed("ann", state => state.runs.put(("ann", "0"), run))
}

fn rule_broken_by(run: Run) -> Text? {
  broken_rule("ann", state => state.runs.insert(("ann", "1"), Private("ann", run)))
}

test "a new run has its own protocol's controls, and keeps to its own limit and count" {
  run = run_from("first", samples_in_groups([81]), max_plates: 2)
  expect rule_broken_by(run) is none
  expect rule_broken_by(Run { ..run, protocol: Frozen.of(bca) })
    == "a run has its protocol's controls"
  expect rule_broken_by(Run { ..run, max_plates: 1 }) == "a run is within its max_plates"
  expect rule_broken_by(Run { ..run, sample_count: each(80, 82) })
    == "a run has each of its samples once"
}

test "a new run has no sample or control in a skipped well, on any plate" {
  run = run_from("first", samples_in_groups([41]))
  for well in 0..96 {
    is_taken = well < 16 or run.layout.plates.any(plate => plate.seats.any(it => it.well == well))
    expect rule_broken_by(Run { ..run, skip_wells: [well] })
      == if is_taken { some("a run has nothing in its skipped wells") } else { none }
  }
}

test "a new run can't have an id twice, whether in a well or on the unplaced list" {
  twin = Sample { id: "g0-0", group: each("g0", "g1") }
  run = run_from("first", samples_in_groups([40]) + [twin], max_plates: 1)
  expect rule_broken_by(run) == "a run has each of its samples once"
}

test "a run whose protocol has changed since can be kept or deleted" {
  outdated = Run { ..run_from("first", samples_in_groups([1])), protocol: Frozen.of(bca) }
  var before = State {}
  before.runs.put(("ann", "old"), Private("ann", outdated))
  var after = copy before, tx = saved_state.fake_tx("ann", Moment.epoch())
  if each(true, false) { after.runs.remove(("ann", "old")) } else { add_run(edit after, "ann", 1) }
  saved_state.run_rules(before, after, edit tx)
  expect tx.broken_rule is none
}

test "a technician has at most 10,000 runs" {
  expect is_allowed("ann", state => for i in 1..10_000 { add_run(edit state, "ann", i) })
  expect not is_allowed("ann", state => for i in 1..10_001 { add_run(edit state, "ann", i) })
}

test "a technician has at most 1,000,000 samples in all" {
  extra = each(0, 1)
  largest = run_from("first", samples_in_groups([20_000]), max_plates: 1)
  is_saved = is_allowed("ann", state => {
    for i in 1..=50 { state.runs.put(("ann", "{i}"), Private("ann", largest)) }
    state.runs.put(("ann", "last"), Private("ann", run_from("first", samples_in_groups([extra]))))
  })

  expect is_saved == (extra == 0)
}

test "a technician can add, replace or remove only their own protocols" {
  var before = State {}
  before.protocols.put(("ann", "p"), Private("ann", elisa))
  user_id = each("ann", "bo")
  var after = copy before, tx = saved_state.fake_tx(user_id, Moment.epoch())
  match each("add", "replace", "remove") {
    "add" => after.protocols.put(("ann", "q"), Private(user_id, bca))
    "replace" => after.protocols.put(("ann", "p"), Private(user_id, bca))
    else => after.protocols.remove(("ann", "p"))
  }

  saved_state.run_rules(before, after, edit tx)
  expect (tx.broken_rule is none) == (user_id == "ann")
}

test "a protocol belongs to the technician who saved it" {
  expect broken_rule("bo", state => state.protocols.put(("bo", "p"), Private("ann", elisa)))
    == "a protocol belongs to the technician who saved it"
}

test "a removed member's runs and protocols are deleted, and nobody else's are" {
  var state = State {}, tx = saved_state.fake_tx("ann", Moment.epoch())
  for owner in ["ann", "bo"] {
    add_run(edit state, owner, 0)
    state.protocols.put((owner, "p"), Private(owner, elisa))
  }

  state.remove_member(edit tx, "ann")
  expect state.runs.size() == 1 and state.runs.has(("bo", "0"))
  expect state.protocols.size() == 1 and state.protocols.has(("bo", "p"))
}
