// Runs that earlier builds saved. Each scene starts on a stand-in for one of those builds, and then
// starts the current one on its data.
import codec
import csv
import sha256
import streams
import server/attachments
import server/http { Anyone, NoLimit, SignedIn }
import server/members
import server/private_rows { Private }
import server/rules
import server/saved_state { Tx }
import server/scenarios { start }
import server/store
import server/verbs { Verbs }
import ../format_v1 { LayoutV1, RunV1 }
import ../helpers { elisa, manifest_of, numbered, samples_in_groups }
import ../layout { Layout }
import ../main
import ../manifest { Sample }
import ../plate { Plate }
import ../protocols { Protocol }
import ../state { Run }
import ./steps { capacity_in, map_rows, plate_map_hash, sign_up, upload }

with scenarios

// These are plate maps that earlier builds sent, for elisa runs with nothing unplaced. The build
// of version 1 sent `pair`, and builds of version 2 sent the others.
const earlier_maps = embed "earlier_maps/"

fn earlier_map(name: Str) -> Str {
  (_, file) = earlier_maps.first_where(((path, _)) => path == "{name}.csv") else panic("it's there")
  file.utf8() else panic("it's text")
}

// A run in version 1 of the format, with the layout of the earlier map that has this name.
fn run_v1(name: Str, manifest: attachments.File, now: Moment) -> RunV1 {
  all_rows = csv.rows(earlier_map(name), ',') catch _ { panic("it's CSV") }
  var layout = LayoutV1 { plates: [], unplaced: [] }
  for rows in all_rows[1..].chunks(96) {
    var plate = Plate(elisa)
    for well, row in rows {
      if row[2] == "sample" { plate.place(well, Sample { id: row[3], group: row[4] }) }
    }

    layout.plates.push(plate)
  }

  RunV1 {
    created_at: now,
    manifest,
    protocol: :elisa,
    max_plates: none,
    sample_count: all_rows.count(row => row[2] == "sample"),
    layout: Frozen.of(layout),
  }
}

type StateV1 { runs: store.Table<(Text, Text), Private<RunV1>> = store.Table() }
StateV1 is store.Tables

StateV1 is saved_state.Stored {
  keeps_members = true
  keeps_files = true
  fn rules(_before: StateV1, _after: StateV1, edit _tx: Tx) {}
}

fn add_v1(edit state: StateV1, owner: Str, name: Str, run: RunV1) {
  state.runs.insert((owner, name), Private(owner, run))
}

// A run in version 2 of the format, as that was before it gained `skip_wells`.
data RunV2 {
  created_at: Moment,
  manifest: attachments.File,
  protocol_name: Text,
  protocol: Frozen<Protocol>,
  max_plates: Int?,
  sample_count: Size,
  layout: Frozen<Layout>,
}

RunV2 is store.Row {
  version = 2

  fn upgrade(take old: RunV1) -> RunV2 {
    Run { created_at, manifest, protocol_name, protocol, max_plates, sample_count, layout, .. } =
      Run.upgrade(old)
    RunV2 { created_at, manifest, protocol_name, protocol, max_plates, sample_count, layout }
  }
}

// A store's State can't be generic, so each version needs its own.
type StateV2 { runs: store.Table<(Text, Text), Private<RunV2>> = store.Table() }
StateV2 is store.Tables

StateV2 is saved_state.Stored {
  keeps_members = true
  keeps_files = true
  fn rules(_before: StateV2, _after: StateV2, edit _tx: Tx) {}
}

fn add_v2(edit state: StateV2, owner: Str, name: Str, run: RunV1) {
  state.runs.insert((owner, name), Private(owner, RunV2.upgrade(run)))
}

// Stands in for an earlier build, whose state is an S. `PUT /runs/NAME` takes a manifest as its
// body, and saves it with the layout of the earlier map of that name.
fn serve_earlier<S: saved_state.Stored>(add_run: fn(edit S, Str, Str, RunV1)) {
  earlier = saved_state.Database<S>.new()
  with saved_state.Store = earlier.open() {
    http.serve(
      "127.0.0.1",
      scenarios.port,
      http.Config {},
      request => members.identify_caller(request, earlier.members()),
      http.coded_errors,
      router => {
        router.with(members.slow, group => {
          group.write("POST /join", (_: Anyone<NoLimit>, request: http.Request) => {
            members.sign_up_by_name(request, earlier)
          })
        })

        router.write("PUT /runs/:name", (caller: SignedIn<Text>, name: Str, body: http.Body) => {
          var sent: Size = 0
          attachments.create(
            rules.caller(caller),
            caller.id,
            earlier.upload_folder(),
            body.bytes.size,
            () => streams.next_from(body.bytes, edit sent),
            earlier,
            (state, tx, file) => add_run(edit state, tx.user_id, name, run_v1(name, file, tx.now)),
          )
        })
      },
      store: earlier.upkeep(),
    )
  }
}

fn main_of_build() -> u8 {
  match Env.get("BUILD") else panic("each scene sets it") {
    "v1" => serve_earlier<StateV1>(add_v1) catch _ { return 1 }
    "v2_before_skips" => serve_earlier<StateV2>(add_v2) catch _ { return 1 }
    else => return main.main()
  }

  0
}

const genotypes = "sample_id,group\nS1,AA\nS2,Aa\n"

test "a saved run keeps its downloads, even if its manifest would now be refused" {
  scenarios.run(main_of_build, settings: ["BUILD=v1"], () => {
    ann = sign_up("ann")
    expect ann.put("/runs/pair", genotypes, :text).status() == 204

    start(["BUILD=current"])
    again = upload(ann, "pair", genotypes)
    expect again.status() == 400 and again.text_at("error") == "bad_manifest"

    // The hashes are of the files that the build of version 1 sent for this run.
    hashes = ["plate-map", "unplaced"].map(
      file => codec.hex(sha256.sha256(ann.get("/runs/pair/{file}.csv").bytes()))
    )
    expect ann.get("/runs/pair/manifest.csv").body == genotypes
    expect hashes[0] == "ef2795f3bed7a456e95560e4b276fafa7263ae3e40225648390cc9197943f1b5"
    expect hashes[1] == "31fdcec84d7bac68c1b30f6257bede7a567a5f54b02917fdd440c008ace672ac"
  })
}

test "a run that an earlier version saved shows its protocol, and can be sent again" {
  scenarios.run(main_of_build, settings: ["BUILD=v1"], () => {
    (ann, manifest) = (sign_up("ann"), genotypes.replace("Aa", "AA"))
    expect ann.put("/runs/pair", manifest, :text).status() == 204

    start(["BUILD=current"])
    expect ann.get("/runs/pair/protocol").body == ann.get("/protocols").json_at("protocols.0")
    expect ann.get("/runs/pair").json_at("skip_wells") == "[]"
    expect upload(ann, "pair", manifest).status() == 200
    expect upload(ann, "pair", manifest, "bca").status() == 409
  })
}

test "a run skips nothing if its list is absent or blank, or it was saved before there were lists" {
  scenarios.run(main_of_build, settings: ["BUILD=v2_before_skips"], () => {
    (ann, manifest) = (sign_up("ann"), manifest_of(samples_in_groups([50, 50, 50, 50])))
    expect ann.put("/runs/fifties", manifest, :text).status() == 204

    start(["BUILD=current"])
    expect upload(ann, "absent", manifest).status() == 201
    expect upload(ann, "blank", manifest, skip_wells: "").status() == 201
    expect map_rows(ann, "absent") == map_rows(ann, "blank")

    // The hash is of the file that the build before skips sent for this manifest.
    expect plate_map_hash(ann, "fifties")
      == "82dd8b3f03a4971a912acfb73610aef277d02faf121b1ba5d40f7bc2329bebfa"

    for name in ["fifties", "absent", "blank"] {
      run = ann.get("/runs/{name}")
      expect run.json_at("skip_wells") == "[]" and capacity_in(run) == (80, 40)
      expect upload(ann, name, manifest).status() == 200
      expect upload(ann, name, manifest, skip_wells: "").status() == 200
      expect upload(ann, name, manifest, skip_wells: "C5").status() == 409
    }
  })
}

test "a saved run stays as it was, even if its manifest would now be read or laid out otherwise" {
  list_header = "\u{feff}sample_id,group,reason\r\n"
  marked = List.filled_by(40, at => "\"'-S{40 + at}\",\"'+/-\",\"group_too_large\"\r\n")
  dashes = numbered("S", 0, 40, "IL-6") + numbered("S", 40, 80, "IL\u{2013}6")
  runs: List<(Text, Text, Int, Int)> = [
    ("marks", "{list_header}{marked.join("")}", 40, 1),
    ("dashes", manifest_of(dashes), 80, 1),
    ("lean", manifest_of(samples_in_groups([370, 220, 210])), 800, 10),
  ]

  scenarios.run(main_of_build, settings: ["BUILD=v2_before_skips"], () => {
    ann = sign_up("ann")
    for (name, manifest, _, _) in runs {
      expect ann.put("/runs/{name}", manifest, :text).status() == 204
    }

    start(["BUILD=current"])
    for (name, manifest, samples, plates) in runs {
      (run, again) = (ann.get("/runs/{name}"), upload(ann, name, manifest))
      expect run.int_at("samples") == samples and run.int_at("plates") == plates
      expect again.status() == 200 and again.body == run.body
      expect ann.get("/runs/{name}/plate-map.csv").body == earlier_map(name)
      expect ann.get("/runs/{name}/unplaced.csv").body == list_header
      expect ann.get("/runs/{name}/manifest.csv").body == manifest
    }
  })
}
