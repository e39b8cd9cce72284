// The stored data, and the rules that it follows. Rows are kept in memory, and each change is
// synced to a log on disk before its response is sent.
import server/attachments
import server/private_rows { Private }
import server/saved_state { Tx }
import server/store
import ./access
import ./allotment { PlateLimit }
import ./format_v1 { RunV1 }
import ./layout { Layout }
import ./protocols { Protocol }
import ./wells { Well }

const max_runs_per_technician = 10_000
const max_samples_per_technician = 1_000_000
const max_protocols_per_technician = 100

pub data Run {
  created_at: Moment,
  manifest: attachments.File,
  protocol_name: Text,
  protocol: Frozen<Protocol>,   // The run's own copy, as it was when the run was laid out.
  skip_wells: List<Well> = [],  // In the plate map's order. They aren't marked in `protocol`.
  max_plates: PlateLimit?,
  sample_count: Size,
  layout: Frozen<Layout>,  // Frozen, so that reading a run doesn't copy its plates.
}

pub Run is store.Row {
  version = 2
  fn upgrade(take old: RunV1) -> Run { old.upgraded() }
}

// A row's key is its owner and its name. Only access.stet can look inside a `Private` row, so a
// handler that finds the wrong one can't show it.
pub type State {
  pub runs: store.Table<(Text, Text), Private<Run>, store.InMemory, RunIndexes> = store.Table(),
  pub protocols: store.Table<(Text, Text), Private<Protocol>> = store.Table(),
}

pub State is store.Tables

pub data RunIndexes { samples_by_owner: store.Index<Text> }

RunIndexes is store.Indexes<(Text, Text), Private<Run>> {
  fn add_keys(edit self, _key: (Text, Text), stored: Private<Run>) {
    @samples_by_owner.add_amount(
      stored.owner,
      stored.read_for_index(@samples_by_owner).sample_count,
    )
  }
}

fn State.is_within_quota(self, owner: Str) -> Bool {
  @runs.count_under(owner) <= max_runs_per_technician
    and @runs.sum_by(it => it.samples_by_owner, owner) <= max_samples_per_technician
}

// Whether each run that a change saves is its technician's own, and passes `rule`.
inline fn all_new_runs(before: State, after: State, tx: Tx, rule: fn(Run) -> Bool) -> Bool {
  viewer = access.writer_for(tx)
  after.runs.all_changes(before.runs, (_, _, now) => {
    stored = now else return true
    access.read_run(viewer, stored) is some(run) and rule(run)
  })
}

pub const database = saved_state.Database<State>.new()

// Deletes a removed member's runs and protocols. The library calls it as that member.
pub fn State.remove_member(edit self, edit tx: Tx, _member_id: Str) {
  State { runs: _, protocols: _ } = self  // A new table won't compile until it's listed here.
  _ = @runs.remove_range(:under(tx.user_id))
  _ = @protocols.remove_range(:under(tx.user_id))
}

pub State is saved_state.Stored {
  keeps_members = true
  keeps_files = true

  // This runs after every change, whichever route made it. If a rule is broken, nothing is saved.
  fn rules(before: State, after: State, edit tx: Tx) {
    State { runs, protocols } = after  // A new table won't compile until it's listed here.

    only_own_runs = runs.all_changes(before.runs, ((owner, _), _, _) => owner == tx.user_id)
    kept_only_own_runs =
      tx.keeps_rule("a technician can add or remove only their own runs", only_own_runs)
    proved require kept_only_own_runs

    true_owner = runs.all_new_values(before.runs, row => row.owner, id => id == tx.user_id)
    kept_true_owner = tx.keeps_rule("a run belongs to the technician who made it", true_owner)
    proved require kept_true_owner

    never_edited = runs.all_changes(before.runs, (_, was, now) => was is none or now is none)
    kept_never_edited = tx.keeps_rule("a saved run never changes", never_edited)
    proved require kept_never_edited

    // These look only at new runs, so they can't stand in the way of keeping or deleting old ones.
    follows_protocol = all_new_runs(before, after, tx, run => run.layout.follows(run.protocol))
    kept_follows_protocol = tx.keeps_rule("a run has its protocol's controls", follows_protocol)
    proved require kept_follows_protocol

    skips_wells =
      all_new_runs(before, after, tx, run => run.layout.leaves_empty(run.skip_wells, run.protocol))
    kept_skips_wells = tx.keeps_rule("a run has nothing in its skipped wells", skips_wells)
    proved require kept_skips_wells

    within_limit = all_new_runs(before, after, tx, run => run.layout.is_within(run.max_plates))
    kept_within_limit = tx.keeps_rule("a run is within its max_plates", within_limit)
    proved require kept_within_limit

    adds_up = all_new_runs(before, after, tx, run => run.layout.adds_up_to(run.sample_count))
    kept_adds_up = tx.keeps_rule("a run has each of its samples once", adds_up)
    proved require kept_adds_up

    // Someone who is over a quota that has been lowered can still delete runs.
    adds_nothing = runs.all_changes(before.runs, (_, _, now) => now is none)
    tx.guard_rule(
      "a technician's runs are within their quota",
      adds_nothing or after.is_within_quota(tx.user_id),
      message: "You have too many runs or samples. Delete some runs first.",
    )

    only_own_protocols =
      protocols.all_changes(before.protocols, ((owner, _), _, _) => owner == tx.user_id)
    kept_only_own_protocols =
      tx.keeps_rule("a technician can change only their own protocols", only_own_protocols)
    proved require kept_only_own_protocols

    true_author =
      protocols.all_new_values(before.protocols, row => row.owner, id => id == tx.user_id)
    kept_true_author =
      tx.keeps_rule("a protocol belongs to the technician who saved it", true_author)
    proved require kept_true_author

    adds_no_protocol = protocols.all_changes(before.protocols, (_, was, _) => was is not none)
    tx.guard_rule(
      "a technician's protocols are within their quota",
      adds_no_protocol or protocols.count_under(tx.user_id) <= max_protocols_per_technician,
      message: "You have too many protocols. Delete one first.",
    )
  }
}
