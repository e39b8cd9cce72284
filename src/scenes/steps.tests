// What the scenes share. A scene runs the real server on a simulated network, disk and clock, and
// each other file in this folder has the scenes of one subject.
import codec
import csv
import json
import multipart
import sha256
import server/scenarios { Reply, TestClient, anonymous, as_user }
import ../descriptions { Description }
import ../helpers { manifest_of }
import ../main
import ../manifest { Sample }
import ../robot

pub const two_donors = "sample_id,group\nS1,donor 1\nS2,donor 1\nS3,donor 2\n"
pub const one_donor = "sample_id,group\nS9,donor 9\n"

pub const built_in_names: List<Text> = ["elisa", "qpcr", "bca", "viability"]

pub const pcr = `{"controls":[{"well":"H12","label":"NTC"},{"well":"A1","label":"POS"}]}`

// The names of the wells that pass a test of their row's letter and their column, as a JSON list.
pub fn wells_where(is_wanted: fn(u8, Int) -> Bool) -> Text {
  var names = List<Text>()
  for letter in "ABCDEFGH".bytes {
    for column in 1..=12 {
      if is_wanted(letter, column) { names.push("{Char(letter)}{column}") }
    }
  }

  json.encode(names)
}

pub fn with_unused(is_unused: fn(u8, Int) -> Bool) -> Text {
  "\{\"unused\":{wells_where(is_unused)}}"
}

pub fn with_server(scenario: fn()) { scenarios.run(main.main, scenario) }

pub fn sign_up(name: Str) -> TestClient {
  as_user(name).with_login(anonymous().post("/join", "name={name}&password={name}+password", :form))
}

pub fn log_in(name: Str) -> TestClient {
  as_user(name)
    .with_login(anonymous().post("/login", "name={name}&password={name}+password", :form))
}

pub fn send_form(client: TestClient, name: Str, parts: [multipart.Part]) -> Reply {
  form = multipart.encode(parts)
  client.with_header("content-type", form.content_type)
    .call_with_bytes("PUT", "/runs/{name}", form.body)
}

// The two parts that every upload needs.
pub fn form_of(manifest: Str, protocol: Str = "elisa") -> List<multipart.Part> {
  [:file("manifest", "samples.csv", "text/csv", manifest), :field("protocol", protocol)]
}

// With no limit, this sends a blank `max_plates`, as a browser would.
pub fn upload(
  client: TestClient,
  name: Str,
  manifest: Str,
  protocol: Str = "elisa",
  max_plates: Int? = none,
  skip_wells: Str? = none,
) -> Reply {
  typed_limit = max_plates.map(limit => "{limit}") else ""
  var parts = form_of(manifest, protocol)
  if skip_wells is some(list) { parts.push(:field("skip_wells", list)) }
  send_form(client, name, parts + [:field("max_plates", typed_limit)])
}

// Checks that an upload to `name` was refused with this code, and left no run. Returns the message.
pub fn refusal(client: TestClient, name: Str, reply: Reply, code: Str) -> Text {
  expect reply.status() == 400 and reply.text_at("error") == code
  expect client.get("/runs/{name}").status() == 404
  reply.text_at("message")
}

pub fn manifest_refusal(client: TestClient, name: Str, manifest: Str) -> Text {
  refusal(client, name, upload(client, name, manifest), "bad_manifest")
}

pub fn capacity_in(reply: Reply) -> (Int, Int) {
  (reply.int_at("samples_per_plate"), reply.int_at("max_of_one_group"))
}

pub fn map_rows(client: TestClient, run: Str) -> List<List<Text>> {
  csv.rows(client.get("/runs/{run}/plate-map.csv").body, ',')
}

pub fn plate_map_hash(client: TestClient, run: Str) -> Text {
  codec.hex(sha256.sha256(client.get("/runs/{run}/plate-map.csv").bytes()))
}

// How many samples each plate has, from the fewest to the most.
pub fn plate_sizes(client: TestClient, run: Str) -> List<Int> {
  plates = map_rows(client, run).filter(row => row[2] == "sample").group_by(row => copy row[0])
  plates.map((_, rows) => Int(rows.size)).sorted()
}

pub fn left_out(client: TestClient, run: Str) -> List<Text> {
  rows = csv.rows(client.get("/runs/{run}/unplaced.csv").body, ',')
  rows[1..].map(row => "{row[0]} {row[2]}")
}

// All that can be read of a run, with its manifest first.
pub fn files_of(client: TestClient, name: Str) -> List<Text> {
  parts = ["/manifest.csv", "/plate-map.csv", "/unplaced.csv", "/protocol", ""]
  parts.map(part => client.get("/runs/{name}{part}").body)
}

pub fn rules_of(client: TestClient, protocol: Str) -> robot.Rules {
  if built_in_names.has(protocol) { return robot.built_in_rules(protocol) }
  robot.described_rules(json.decode<Description>(client.get("/protocols/{protocol}").body))
}

// Checks an upload's reply and its run's downloads.
pub fn check_run(
  client: TestClient,
  run: Reply,
  samples: [Sample],
  expected: robot.Rules,
  max_plates: Int?,
) {
  name = run.text_at("name")
  counts = robot.check_downloads(
    client.get("/runs/{name}/plate-map.csv").body,
    client.get("/runs/{name}/unplaced.csv").body,
    samples,
    expected,
    max_plates,
  )
  expect run.int_at("samples") == samples.size
  expect capacity_in(run) == (96 - expected.fixed.size, expected.of_one_group)
  expect run.int_at("plates") == counts.plates and run.int_at("unplaced") == counts.unplaced
}

// Uploads a new run of these samples, and checks the rules on what a technician then downloads. A
// `manifest` is sent in their place, and has to be read as just these samples.
pub fn upload_and_check(
  client: TestClient,
  name: Str,
  samples: [Sample],
  protocol: Str = "elisa",
  max_plates: Int? = none,
  skip_wells: Str? = none,
  manifest: Str? = none,
) -> Reply {
  run = upload(client, name, manifest else manifest_of(samples), protocol, max_plates, skip_wells)
  expect run.status() == 201

  var expected = rules_of(client, protocol)
  if skip_wells is some(list) {
    skipped = list.split(',').map(well => Text(well.trim()))
    expected = expected.skipping(skipped, run.int_at("max_of_one_group"))
  }

  check_run(client, run, samples, expected, max_plates)
  run
}
