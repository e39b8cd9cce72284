// Saving, listing and deleting protocols, and the runs that follow a technician's own.
import json
import tasks
import server/scenarios { TestClient, anonymous, kill, power_loss, start }
import ../descriptions { Description }
import ../helpers { manifest_of, samples_in_groups }
import ../protocol_routes { ProtocolList }
import ../robot
import ./steps {
  built_in_names, capacity_in, files_of, left_out, map_rows, one_donor, pcr, plate_sizes, refusal,
  sign_up, upload, upload_and_check, wells_where, with_server, with_unused,
}

with scenarios

const pcr_description = `{"name":"pcr","samples_per_plate":94,"max_of_one_group":46,"blanks":[],`
  + `"standards":[],"controls":[{"well":"A1","label":"POS"},{"well":"H12","label":"NTC"}],`
  + `"unused":[]}`

fn strips() -> Text {
  standards =
    List.filled_by(7, row => "\{\"well\":\"{Char("ABCDEFG"[row])}1\",\"standard\":{row + 1}}")
  `{"blanks":["H1"],"controls":[{"well":"H4","label":"QC"}],`
    + "\"standards\":[{standards.join(",")}],\"unused\":{wells_where((_, column) => column > 4)}}"
}

fn protocol_names(client: TestClient) -> List<Text> {
  json.decode<ProtocolList>(client.get("/protocols").body).protocols.map(it => copy it.name)
}

test "anyone can see where each protocol puts its controls" {
  with_server(() => {
    listed = anonymous().get("/protocols")
    expect listed.int_at("protocols.size") == 4
    expect listed.text_at("protocols.0.name") == "elisa"
    expect listed.int_at("protocols.0.samples_per_plate") == 80
    expect listed.int_at("protocols.0.max_of_one_group") == 40
    expect listed.json_at("protocols.0.controls") == "[]"
      and listed.json_at("protocols.0.unused") == "[]"
    expect listed.json_at("protocols.0.blanks") == `["H1","H2"]`
    expect listed.json_at("protocols.0.standards.8") == `{"well":"B2","standard":2}`
    for protocol in json.decode<ProtocolList>(listed.body).protocols {
      robot.check_listed_controls(protocol)
    }
  })
}

test "a protocol is saved, listed by name after the built-in ones, replaced and deleted" {
  with_server(() => {
    ann = sign_up("ann")
    saved = ann.put("/protocols/pcr", pcr)
    expect saved.status() == 201 and saved.body == pcr_description
    expect ann.get("/protocols").json_at("protocols.4") == pcr_description
    expect ann.get("/protocols/elisa").body == ann.get("/protocols").json_at("protocols.0")

    for name in ["a", "PCR"] { expect ann.put("/protocols/{name}", "\{}").status() == 201 }
    power_loss()
    start([])
    expect protocol_names(ann) == built_in_names + ["PCR", "a", "pcr"]
    expect ann.get("/protocols/pcr").body == pcr_description

    replaced = ann.put("/protocols/pcr", pcr.replace("H12", "G12"))
    expect replaced.status() == 200 and replaced.int_at("max_of_one_group") == 47
    expect ann.get("/protocols/pcr").body == replaced.body

    expect ann.delete("/protocols/pcr").status() == 204
    for name in ["pcr", "A", "a%20b"] {
      expect ann.get("/protocols/{name}").status() == 404
      expect ann.delete("/protocols/{name}").status() == 404
    }
  })
}

test "a bad protocol is refused with its fault, and changes nothing" {
  with_server(() => {
    ann = sign_up("ann")
    saved = ann.put("/protocols/strips", strips()).body
    faults: List<(Text, Text)> = [
      (`{"blanks":["A1"],"unused":["A1"]}`, `unused[0]: "A1" is listed twice`),
      (`{"blanks":["A1","A1"]}`, `blanks[1]: "A1" is listed twice`),
      (`{"blanks":["I1"]}`, `blanks[0]: "I1" isn't a well from A1 to H12`),
      (`{"blanks":["A13"]}`, `blanks[0]: "A13" isn't a well from A1 to H12`),
      (`{"blanks":["A01"]}`, `blanks[0]: "A01" isn't a well from A1 to H12`),
      (`{"blanks":["a1"]}`, `blanks[0]: "a1" isn't a well from A1 to H12`),
      (`{"standards":[{"well":"A1","standard":0}]}`, "standards[0].standard: must be 1 to 96"),
      (`{"standards":[{"well":"A1","standard":97}]}`, "standards[0].standard: must be 1 to 96"),
      (`{"standards":[{"well":"A1","standard":1.5}]}`, "standards[0].standard: must be a whole"),
      (`{"standards":[{"well":"A1"}]}`, "standards[0].standard: is needed"),
      (`{"controls":[{"well":"A1","label":"no template"}]}`, "controls[0].label: must be 1 to 64"),
      (`{"controls":[{"well":"A1","label":""}]}`, "controls[0].label: must be 1 to 64"),
      (
        `{"controls":[{"well":"A1","label":"QC","standard":1}]}`,
        "controls[0].standard: isn't a known field",
      ),
      (`{"controls":[{"well":"A1","well":"A2","label":"QC"}]}`, "controls[0].well: "),
      (`{"blank":["A1"]}`, "blank: isn't a known field"),
      (`{"blanks":["A1"],"blanks":["A2"]}`, "blanks: "),
      (`{"blanks":null}`, "blanks: "),
      (with_unused((_, _) => true), "the protocol has no sample well"),
    ]

    for (body, fault) in faults {
      reply = ann.put("/protocols/strips", body)
      code = if fault.ends_with("known field") { "unknown_name" } else { "bad_request" }
      expect reply.status() == 400 and reply.text_at("error") == code
      expect reply.text_at("message").first_bytes(fault.size) == fault
      expect ann.get("/protocols/strips").body == saved
    }

    for name in ["a%20b", "a.b", "a".repeat(65)] {
      expect ann.put("/protocols/{name}", pcr).text_at("field") == "name"
    }

    for name in ["elisa", "ELISA", "qPCR", "Bca", "viability"] {
      for reply in [ann.put("/protocols/{name}", pcr), ann.delete("/protocols/{name}")] {
        expect reply.status() == 409 and reply.text_at("error") == "built_in"
      }
    }

    expect ann.get("/protocols/ELISA").status() == 404
    expect protocol_names(ann) == built_in_names + ["strips"]
  })
}

test "a standard may be written as 1.0, but not as text" {
  with_server(() => {
    ann = sign_up("ann")
    saved = ann.put("/protocols/kit", `{"standards":[{"well":"A1","standard":1.0}]}`)
    expect saved.status() == 201 and saved.json_at("standards") == `[{"well":"A1","standard":1}]`

    refused = ann.put("/protocols/kit", `{"standards":[{"well":"A1","standard":"1"}]}`)
    expect refused.status() == 400 and refused.text_at("error") == "bad_request"
    expect refused.text_at("field") == "standards[0].standard"
  })
}

test "a technician can keep 100 protocols, and can still replace one" {
  with_server(() => {
    ann = sign_up("ann")
    for number in 0..99 {
      expect ann.put("/protocols/p{number}", "\{}").status() == 201
    }

    statuses = tasks.map_index(3, at => ann.put("/protocols/last{at}", "\{}").status())
    expect statuses.sorted() == [201, 409, 409] and protocol_names(ann).size == 104

    expect ann.put("/protocols/p0", pcr).status() == 200
    expect sign_up("bo").put("/protocols/pcr", pcr).status() == 201
    expect ann.delete("/protocols/p0").status() == 204
    expect ann.put("/protocols/pcr", pcr).status() == 201
  })
}

test "nobody else can see, use or change a technician's protocols" {
  with_server(() => {
    (ann, bo) = (sign_up("ann"), sign_up("bo"))
    saved = ann.put("/protocols/strips", strips()).body
    for other in [bo, anonymous(), anonymous().with_header("authorization", "Bearer expired")] {
      expect protocol_names(other) == built_in_names
    }

    for method in ["GET", "PUT", "DELETE"] {
      for name in ["strips", "elisa"] {
        expect anonymous().call(method, "/protocols/{name}", "").status() == 401
      }
    }

    expect bo.get("/protocols/strips").status() == 404
    expect bo.delete("/protocols/strips").status() == 404
    refused = upload(bo, "a", one_donor, "strips")
    expect refused.status() == 400 and refused.body == upload(bo, "a", one_donor, "nosuch").body
    expect bo.put("/protocols/strips", pcr).status() == 201
    expect ann.get("/protocols/strips").body == saved

    expect ann.call("DELETE", "/me", `{"password":"ann password"}`).status() == 204
    expect protocol_names(sign_up("ann")) == built_in_names
    expect protocol_names(bo) == built_in_names + ["strips"]
  })
}

test "a run has its protocol's labelled controls, and keeps to its limit for one group" {
  with_server(() => {
    ann = sign_up("ann")
    expect ann.put("/protocols/pcr", pcr).status() == 201
    run = upload_and_check(ann, "mon", samples_in_groups([32, 31, 31]), "pcr")
    expect run.int_at("plates") == 1 and run.int_at("unplaced") == 0
    expect ann.get("/runs/mon").text_at("protocol") == "pcr"
    lines = map_rows(ann, "mon").map(row => row.join(","))
    expect lines.has("1,A1,control,,,POS") and lines.has("1,H12,control,,,NTC")

    _ = upload_and_check(ann, "two", samples_in_groups([47, 47]), "pcr")
    expect plate_sizes(ann, "two") == [47, 47]
    _ = upload_and_check(ann, "one", samples_in_groups([47, 47]), "pcr", 1)
    expect left_out(ann, "one") == ["g0-46 group_too_large", "g1-46 group_too_large"]

    expect ann.put("/protocols/pcr", pcr.replace("H12", "G12")).status() == 200
    moved = upload_and_check(ann, "moved", samples_in_groups([47, 47]), "pcr")
    expect moved.int_at("plates") == 1
  })
}

test "unused wells stay empty, and aren't room" {
  with_server(() => {
    ann = sign_up("ann")
    expect capacity_in(ann.put("/protocols/strips", strips())) == (23, 11)
    _ = upload_and_check(ann, "a", samples_in_groups([10, 10, 10]), "strips", 1)
    expect left_out(ann, "a")
      == ["g0-8", "g0-9", "g1-8", "g1-9", "g2-7", "g2-8", "g2-9"].map(id => "{id} plates_full")
    expect map_rows(ann, "a")[1 + 4 * 8..].map(row => copy row[2]) == List.filled(64, Text("empty"))
  })
}

test "a sample well with no neighbor counts as both colors" {
  with_server(() => {
    ann = sign_up("ann")
    board = with_unused((letter, column) => (letter - 'A' + column) % 2 == 0)
    expect capacity_in(ann.put("/protocols/board", board)) == (48, 48)
    _ = upload_and_check(ann, "a", samples_in_groups([49]), "board")
    expect plate_sizes(ann, "a") == [24, 25]

    cross = with_unused(
      (letter, column) => (letter, column) is not ('A', 1) | ('D', 5..=7) | ('C' | 'E', 6)
    )
    expect capacity_in(ann.put("/protocols/cross", cross)) == (6, 2)
    expect upload_and_check(ann, "b", samples_in_groups([2, 2, 2]), "cross").int_at("plates") == 1
    groups = map_rows(ann, "b").filter(row => row[1] is "A1" | "D6").map(row => copy row[4])
    expect groups[0] == groups[1]

    expect capacity_in(ann.put("/protocols/whole", "\{}")) == (96, 48)
  })
}

test "a copy of a built-in protocol gets the same plate map" {
  with_server(() => {
    ann = sign_up("ann")
    original = ann.get("/protocols/elisa")
    lists =
      "\{\"blanks\":{original.json_at("blanks")},\"standards\":{original.json_at("standards")}}"
    expect ann.put("/protocols/copy", lists).status() == 201
    samples = samples_in_groups([50, 50, 50, 50])
    for name in ["elisa", "copy"] { _ = upload_and_check(ann, name, samples, name) }
    expect map_rows(ann, "copy") == map_rows(ann, "elisa")

    // It's still another protocol.
    expect upload(ann, "elisa", manifest_of(samples), "copy").status() == 409
  })
}

test "a run shows its own version of a protocol, and is only sent again under that version" {
  with_server(() => {
    (ann, manifest) = (sign_up("ann"), manifest_of(samples_in_groups([32, 31, 31])))
    expect ann.put("/protocols/pcr", pcr).status() == 201
    expect upload(ann, "monday", manifest, "pcr").status() == 201
    files = files_of(ann, "monday")
    expect ann.get("/runs/monday/protocol").body == pcr_description

    versions: List<(Text?, Int, Text)> = [
      (pcr.replace("H12", "G12"), 409, "name_taken"),
      (pcr.replace("NTC", "ntc"), 409, "name_taken"),
      (pcr.replace("]}", `],"unused":["B1"]}`), 409, "name_taken"),
      (
        `{"controls":[{"label":"POS","well":"A1"},{"well":"H12","label":"NTC"}],"blanks":[]}`,
        200,
        `"name":"monday"`,
      ),
      (none, 400, `"field":"protocol"`),
    ]

    for (version, status, words) in versions {
      if version is some(body) {
        expect ann.put("/protocols/pcr", body).status() == 200
      } else {
        expect ann.delete("/protocols/pcr").status() == 204
      }

      again = upload(ann, "monday", manifest, "pcr")
      expect again.status() == status and again.body.contains(words)
      expect files_of(ann, "monday") == files

      kill()
      start([])
      expect files_of(ann, "monday") == files
    }
  })
}

test "a run follows one version of a protocol that's replaced or deleted during its upload" {
  set_time_limit(120s)
  with_server(() => {
    (ann, samples) = (sign_up("ann"), samples_in_groups([47, 47, 9]))
    first = ann.put("/protocols/kit", pcr).body
    replies = simulate(only: [], () => tasks.map_index(3, task => match task {
      0 => upload(ann, "a", manifest_of(samples), "kit")
      1 => ann.put("/protocols/kit", strips())
      else => ann.delete("/protocols/kit")
    }))

    if replies[0].status() != 201 {
      _ = refusal(ann, "a", replies[0], "bad_request")
      expect replies[0].text_at("field") == "protocol"
      return
    }

    shown = ann.get("/runs/a/protocol").body
    expect shown == first or shown == replies[1].body
    counts = robot.check_downloads(
      ann.get("/runs/a/plate-map.csv").body,
      ann.get("/runs/a/unplaced.csv").body,
      samples,
      robot.described_rules(json.decode<Description>(shown)),
      none,
    )
    expect counts.plates == if shown == first { 2 } else { 5 }
  })
}
