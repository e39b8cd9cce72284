// Sends the largest manifests to the built server, all at once, and reads them back after a kill.
// Its path is in PROGRAM, and its address in URL.
import csv
import exec
import json { Json }
import multipart
import settings
import tasks
import unix
import web

data Joined is Json { token: Text }
data Run is Json { plates: Int, unplaced: Int }

const sample_count = 20_000

// One group takes the most plates, and a few large ones take the longest to spread.
const group_counts = [1, 8, sample_count]

// Starts the server, and waits until it says that it's ready.
fn start() -> exec.Child {
  program = settings.program("PROGRAM") else panic("PROGRAM isn't set")
  options = exec.Start { output: :pipe, error: :inherit, overrides: exec.any_environment() }
  :started(server) = exec.start(program, options) else panic("the server didn't start")
  if Exec.stream(server, :output)?.next() is none { panic("the server didn't start") }
  server
}

// The labels are long enough to bring the upload close to its limit of 4 MiB.
fn manifest_with(group_count: Int) -> Text {
  var text = "sample_id,group\n"
  for number in 0..sample_count {
    text.add("{number.zero_pad(103)},{(number % group_count).zero_pad(103)}\n")
  }

  text
}

fn upload(
  api: web.Client,
  name: Str,
  manifest: Str,
  protocol: Str,
  skip_wells: Str = "",
  max_plates: Str = "",
) -> Run {
  form = multipart.encode([
    :file("manifest", "m.csv", "text/csv", manifest),
    :field("protocol", protocol),
    :field("skip_wells", skip_wells),
    :field("max_plates", max_plates),
  ])
  put = web.Request { method: "PUT", body: :bytes(form.content_type, form.body) }
  api.request("/runs/{name}", put).parse_json<Run>()
}

fn check_downloads(api: web.Client, group_count: Int) {
  if api.get("/runs/{group_count}/manifest.csv").text() != manifest_with(group_count) {
    panic("the manifest has changed")
  }

  rows = csv.rows(api.get("/runs/{group_count}/plate-map.csv").text(), ',')
  ids = rows.filter(row => row[2] == "sample").map(row => copy row[3])
  if ids.size != sample_count or Set.of(ids).size != sample_count {
    panic("a sample is lost or doubled")
  }
}

fn well_name(well: Int) -> Text { "{Char("ABCDEFGH"[well % 8])}{well / 8 + 1}" }

// Saves the protocol that takes the most plates, with the longest label in every well but A1.
fn save_sparsest_protocol(api: web.Client) {
  controls = List.filled_by(95, at => {
    json.object().put("well", well_name(at + 1)).put("label", "x".repeat(64)).finish()
  })

  body = "\{\"controls\":[{controls.join(",")}]}"
  _ = api.request("/protocols/sparse", web.Request {
    method: "PUT",
    body: :bytes("application/json", body),
  })
}

fn check_sparsest_plate_map(api: web.Client) {
  map = api.request("/runs/sparse/plate-map.csv", web.Request { max_body: 200_000_000 }).text()
  if map.count(",A1,sample,") != sample_count or map.count(",control,,,x") != 95 * sample_count {
    panic("a plate has lost its sample or a control")
  }
}

fn check_skipping_plate_map(api: web.Client) {
  map = api.request("/runs/skips/plate-map.csv", web.Request { max_body: 200_000_000 }).text()
  if map.count(",H12,sample,") != sample_count or map.count(",empty,,,") != 87 * sample_count {
    panic("a plate has lost its sample, or has something in a skipped well")
  }
}

// Uploads an unplaced list whose cells have no marks, and checks that all of its samples are
// placed.
fn check_list_as_manifest(api: web.Client, name: Str, list: Str) {
  _ = upload(api, name, list, "elisa")
  listed = csv.rows(list, ',')[1..].map(row => (copy row[0], copy row[1]))
  map = api.request("/runs/{name}/plate-map.csv", web.Request { max_body: 200_000_000 }).text()
  placed =
    csv.rows(map, ',').filter(row => row[2] == "sample").map(row => (copy row[3], copy row[4]))
  if placed.sorted() != listed.sorted() { panic("an unplaced list's samples have changed") }
}

// A list has its reasons too, so it can be larger than the manifest that it came from.
fn check_largest_lists(api: web.Client) {
  _ = upload(api, "short", manifest_with(8), "elisa", max_plates: "1")
  list = api.request("/runs/short/unplaced.csv", web.Request { max_body: 200_000_000 }).text()
  check_list_as_manifest(api, "rest", list)

  // No list is much larger than this one, whose labels are 200 bytes of quotes, each written twice.
  var sheet = csv.Writer.for_people(',')
  sheet.write_row(["sample_id", "group", "reason"])
  for number in 0..sample_count {
    labels = [number, number % 8].map(label => "{label}".pad_start(200, '"'))
    sheet.write_row([labels[0], labels[1], "group_too_large"])
  }

  check_list_as_manifest(api, "quotes", "\u{feff}{sheet.take_text()}")

  // Normalizing a cell with this many accents would take more memory than a request has.
  accents = "\u{301}\u{323}".repeat(4_000_000)
  check_list_as_manifest(api, "accents", "sample_id,group,reason\r\nS1,a,e{accents}")
}

fn main() {
  url = settings.url("URL") else panic("URL isn't set")
  var api = web.Client { site: web.site(url) }, server = start()
  token = api.post_json<Joined>("/join", `{"name": "ann", "password": "a long password"}`).token
  api.auth = web.bearer_from_secret(copy token, url)

  // A viability plate holds 54 samples, and 27 of one group.
  runs = tasks.map_index(
    group_counts.size,
    at => upload(api, "{group_counts[at]}", manifest_with(group_counts[at]), "viability"),
  )
  if runs != [741, 371, 371].map(plates => Run { plates, unplaced: 0 }) {
    panic("a run has the wrong number of plates, or left a sample out")
  }

  save_sparsest_protocol(api)
  if upload(api, "sparse", manifest_with(8), "sparse")
      != (Run { plates: sample_count, unplaced: 0 }) {
    panic("a plate with one sample well doesn't have one sample")
  }

  // This skips every sample well of a qpcr plate but H12.
  skip_wells = List.filled_by(87, at => well_name(8 + at)).join(",")
  if upload(api, "skips", manifest_with(8), "qpcr", skip_wells)
      != (Run { plates: sample_count, unplaced: 0 }) {
    panic("a plate with one well left doesn't have one sample")
  }

  check_largest_lists(api)

  _ = exec.stop(server, :kill, 0s)
  server = start()
  for group_count in group_counts { check_downloads(api, group_count) }
  check_sparsest_plate_map(api)
  check_skipping_plate_map(api)

  // On Windows, :term is a kill.
  stopped = exec.stop(server, :term, 10s)
  if stopped is not :exited(0) and Process.system() is not :windows {
    panic("the server didn't stop cleanly")
  }
}
