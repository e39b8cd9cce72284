// Skipping wells for one run.
import json
import random
import tasks
import server/scenarios { TestClient, count_files_containing, kill, start }
import ../descriptions { Description }
import ../helpers { manifest_of, samples_in_groups }
import ../protocols { BuiltIn }
import ../wells { well_name }
import ./steps {
  capacity_in, check_run, files_of, left_out, map_rows, one_donor, pcr, plate_sizes, refusal,
  rules_of, sign_up, upload, upload_and_check, with_server, with_unused,
}

with scenarios

fn tiny() -> Text { with_unused((letter, column) => letter > 'B' or column > 2) }

// Checks that a list is refused, and leaves no run. Returns the fault.
fn skip_refusal(client: TestClient, skip_wells: Str, protocol: Str = "elisa") -> Text {
  reply = upload(client, "bad", one_donor, protocol, skip_wells: skip_wells)
  expect reply.text_at("field") == "skip_wells"
  refusal(client, "bad", reply, "bad_request").trim_prefix("skip_wells: ")
}

test "skipped wells are empty, and are shown wherever their run is" {
  with_server(() => {
    ann = sign_up("ann")
    run = upload_and_check(ann, "mon", samples_in_groups([26, 26, 26]), skip_wells: "D7, C5")
    expect run.int_at("plates") == 1 and run.int_at("unplaced") == 0
    expect run.json_at("skip_wells") == `["C5","D7"]` and capacity_in(run) == (78, 39)
    expect ann.get("/runs/mon").body == run.body and ann.get("/runs").json_at("runs.0") == run.body

    lines = map_rows(ann, "mon").map(row => row.join(","))
    expect lines.has("1,C5,empty,,,") and lines.has("1,D7,empty,,,")
  })
}

test "a skipped well isn't room, for a plate or for a group" {
  with_server(() => {
    (ann, quarters) = (sign_up("ann"), samples_in_groups([20, 20, 20, 20]))
    expect capacity_in(upload_and_check(ann, "two", quarters, skip_wells: "C5")) == (79, 39)
    expect plate_sizes(ann, "two") == [40, 40]
    _ = upload_and_check(ann, "one", quarters, max_plates: 1, skip_wells: "C5")
    expect left_out(ann, "one") == ["g3-19 plates_full"]

    halves = samples_in_groups([39, 39])
    run = upload_and_check(ann, "halves", halves, max_plates: 1, skip_wells: "C5,E5")
    expect capacity_in(run) == (78, 38)
    expect left_out(ann, "halves") == ["g0-38 group_too_large", "g1-38 group_too_large"]
  })
}

test "a run is only sent again with the same skipped wells, and nothing else skips them" {
  with_server(() => {
    (ann, manifest) = (sign_up("ann"), manifest_of(samples_in_groups([26, 26, 26])))
    first = upload(ann, "monday", manifest, skip_wells: "D7, C5")
    files = files_of(ann, "monday")
    for _ in 0..2 {
      again = upload(ann, "monday", manifest, skip_wells: "C5,D7")
      expect again.status() == 200 and again.body == first.body
      others =
        ["C5", "C5,D8", "C5,D7,E9"].map(wells => upload(ann, "monday", manifest, skip_wells: wells))
      for reply in others + [upload(ann, "monday", manifest)] {
        expect reply.status() == 409 and reply.text_at("error") == "name_taken"
      }

      kill()
      start([])
      expect files_of(ann, "monday") == files
    }

    for shown in [ann.get("/runs/monday/protocol"), ann.get("/protocols/elisa")] {
      expect capacity_in(shown) == (80, 40) and shown.json_at("unused") == "[]"
    }

    friday = upload_and_check(ann, "friday", samples_in_groups([20, 20, 20, 20]))
    expect friday.int_at("plates") == 1
  })
}

test "an unused well may be skipped, but a sample well has to remain" {
  with_server(() => {
    ann = sign_up("ann")
    saved = ann.put("/protocols/tiny", tiny()).body
    run = upload_and_check(ann, "a", samples_in_groups([2, 2]), "tiny", skip_wells: "H12,A1")
    expect run.json_at("skip_wells") == `["A1","H12"]` and capacity_in(run) == (3, 1)
    placed = map_rows(ann, "a").filter(row => row[2] == "sample").map(row => "{row[0]} {row[4]}")
    expect placed.sorted() == ["1 g0", "1 g1", "2 g0", "2 g1"]

    // The layout would be the same without H12, but the list isn't.
    manifest = manifest_of(samples_in_groups([2, 2]))
    expect upload(ann, "a", manifest, "tiny", skip_wells: "A1").status() == 409
    expect skip_refusal(ann, "A1,B1,A2,B2", "tiny") == "leaves no sample well"
    expect ann.get("/protocols/tiny").body == saved and ann.get("/runs/a/protocol").body == saved
  })
}

test "a bad list of wells is refused with its fault, and nothing is saved" {
  with_server(() => {
    ann = sign_up("ann")
    for name in ["I1", "c5", "C05", "C5 D7", `"{message}\`, "C".repeat(10_000)] {
      expect skip_refusal(ann, name) == "\"{name}\" isn't a well from A1 to H12"
    }

    expect skip_refusal(ann, "C5,C5") == `"C5" is listed twice`
    for list in ["C5,,D7", "C5,"] { expect skip_refusal(ann, list) == "has an empty item" }
    expect count_files_containing("donor 9") == 0
  })
}

test "a run can't skip a standard, a blank or a labelled control" {
  with_server(() => {
    ann = sign_up("ann")
    expect ann.put("/protocols/pcr", pcr).status() == 201
    for (protocol, well) in [("elisa", "A1"), ("elisa", "H2"), ("pcr", "H12")] {
      expect skip_refusal(ann, "C5,{well}", protocol)
        == "\"{well}\" holds one of the protocol's blanks, standards or controls"
    }
  })
}

test "uploads of one protocol at the same time each skip just their own wells" {
  set_time_limit(120s)
  with_server(() => {
    (ann, samples) = (sign_up("ann"), samples_in_groups([2, 2]))
    saved = ann.put("/protocols/tiny", tiny()).body
    lists: List<List<Text>> = [["A1"], ["B1", "A2"], []]
    replies = simulate(only: [], () => tasks.map_index(3, at => {
      upload(ann, "run-{at}", manifest_of(samples), "tiny", 1, lists[at].join(","))
    }))

    for at, reply in replies {
      expected = rules_of(ann, "tiny").skipping(lists[at], [1, 2, 2][at])
      check_run(ann, reply, samples, expected, 1)
      expect reply.int_at("unplaced") == [2, 2, 0][at]
      expect ann.get("/runs/run-{at}/protocol").body == saved
    }

    expect ann.get("/protocols/tiny").body == saved
  })
}

type GroupSize = Int where 1 <= it <= 30
type GroupSizes = List<GroupSize> where 1 <= it.size <= 4
type FewPlates = Int where 1 <= it <= 3

test "skipping any wells gives the run that a protocol without them would" (
  groups: GroupSizes,
  built_in: BuiltIn,
  max_plates: FewPlates?,
  seed: u64,
) {
  set_time_limit(120s)
  with_server(() => {
    (ann, samples) = (sign_up("ann"), samples_in_groups(groups.map(size => Int(size))))
    var rng = random.new(seed), wells = built_in.protocol().sample_wells()
    rng.shuffle(edit wells)
    skipped = wells[..1 + rng.below(wells.size - 1)].map(well => well_name(well))
    run = upload_and_check(ann, "skips", samples, built_in.name, max_plates, skipped.join(","))

    Description { blanks, standards, .. } = Description(built_in.name, built_in.protocol())
    lists = json.object().put("blanks", blanks).put("standards", standards).put("unused", skipped)
    copied = ann.put("/protocols/copy", lists.finish())
    _ = upload_and_check(ann, "copy", samples, "copy", max_plates)
    expect capacity_in(run) == capacity_in(copied)
    expect run.json_at("skip_wells") == copied.json_at("unused")
    expect map_rows(ann, "skips") == map_rows(ann, "copy")
    expect left_out(ann, "skips") == left_out(ann, "copy")
  })
}
