// A run's plate map, unplaced list and manifest.
import codec
import sha256
import server/scenarios { power_loss, start }
import ../helpers { as_typed, awkward_labels, manifest_of, numbered, samples_in_groups }
import ../manifest { Sample }
import ./steps {
  manifest_refusal, one_donor, plate_map_hash, plate_sizes, sign_up, upload, upload_and_check,
  with_server,
}

with scenarios

test "the downloads keep controls fixed, groups apart and every sample accounted for" {
  with_server(() => {
    ann = sign_up("ann")
    samples = samples_in_groups([100, 45, 30, 12, 1])
    manifest = "sample_id,group\n{samples.map(it => "{it.id},{it.group}").join("\n")}"
    for protocol in ["elisa", "qpcr", "bca", "viability"] {
      for limit in [none, some(1), some(2)] {
        name = "{protocol}{limit else 0}"
        run = upload_and_check(ann, name, samples, protocol, limit, manifest: manifest)
        expect (run.int_at("unplaced") == 0) == (limit is none)
      }
    }

    expect ann.get("/runs/bca0/plate-map.csv")
      .header("content-disposition")
      .contains("bca0-plate-map.csv")
  })
}

test "commas, quotes, formulas and accents get from a manifest to the downloads unchanged" {
  with_server(() => {
    ann = sign_up("ann")

    // These fill a viability plate, so that the awkward labels are unplaced if they come last.
    plain = samples_in_groups(List.filled(54, 1))
    awkward = awkward_labels.map(label => Sample { id: label, group: label })
    for at, separator in [",", ";", "\t", "|"] {
      samples = plain + awkward
      typed =
        samples.map(sample => Sample { id: as_typed(sample.id), group: as_typed(sample.group) })
      manifest = manifest_of(typed, separator)
      whole = upload_and_check(ann, "all-{at}", samples, "viability", manifest: manifest)
      limited = upload_and_check(ann, "some-{at}", samples, "viability", 1, manifest: manifest)
      expect whole.int_at("unplaced") == 0 and limited.int_at("unplaced") == awkward.size
    }
  })
}

test "the manifest comes back byte for byte, with the hash that the run shows" {
  with_server(() => {
    ann = sign_up("ann")
    original = "\u{feff}Group;Sample ID;note\r\n donor 1 ;S1;thawed\r\n\r\n"
    expect upload(ann, "a", original).status() == 201
    expect upload(ann, "a", one_donor).status() == 409

    power_loss()
    start([])
    expect ann.get("/runs/a/manifest.csv").bytes() == original.bytes
    expect ann.get("/runs/a").text_at("manifest_sha256") == codec.hex(sha256.sha256(original))
  })
}

test "each download is a CSV attachment, and the unplaced list has a byte order mark" {
  with_server(() => {
    ann = sign_up("ann")
    expect upload(ann, "r00", one_donor).status() == 201
    for file in ["plate-map.csv", "unplaced.csv", "manifest.csv"] {
      reply = ann.get("/runs/r00/{file}")
      expect reply.header("content-type") == "text/csv; charset=utf-8"
      expect reply.header("content-disposition").starts_with("attachment; filename=\"r00-{file}\"")
    }

    expect ann.get("/runs/r00/unplaced.csv").bytes().starts_with("\u{feff}sample_id,")
    expect ann.get("/runs/r00/plate-map.csv").bytes().starts_with("plate,")
  })
}

// The hashes are of this version's plate maps, so that a layout can't change by accident.
test "groups that nearly fill their limit keep their layouts" {
  with_server(() => {
    ann = sign_up("ann")
    _ = upload_and_check(ann, "three", samples_in_groups([370, 220, 210]))
    _ = upload_and_check(ann, "two", samples_in_groups([390, 390]), skip_wells: "A3,C4")
    expect plate_map_hash(ann, "three").starts_with("7bdbdf604f1ca00c618e6ec778247913")
    expect plate_map_hash(ann, "two").starts_with("b22563bbe87e48c07c8b819e2200c3c6")
  })
}

test "the unplaced list can be the next manifest, alone or with rows added" {
  with_server(() => {
    (ann, samples) = (sign_up("ann"), numbered("-S", 0, 80, "+/-"))
    expect upload_and_check(ann, "mon", samples, max_plates: 1).int_at("unplaced") == 40

    list = ann.get("/runs/mon/unplaced.csv").body
    expect list.contains("'-S40") and list.contains("'+/-")
    expect upload_and_check(ann, "tue", samples[40..], manifest: list).int_at("plates") == 1

    added = numbered("N", 0, 40, "+/-")
    longer = list + added.map(sample => "{sample.id},+/-,\n").join("")
    _ = upload_and_check(ann, "wed", samples[40..] + added, manifest: longer)
    expect plate_sizes(ann, "wed") == [40, 40]
    expect ann.get("/runs/wed/manifest.csv").body == longer
  })
}

test "the unplaced list of a run that placed every sample is no manifest" {
  with_server(() => {
    ann = sign_up("ann")
    expect upload(ann, "mon", one_donor).int_at("unplaced") == 0
    list = ann.get("/runs/mon/unplaced.csv").body
    expect manifest_refusal(ann, "tue", list) == "manifest: has no samples"
  })
}

test "two unplaced lists can be joined, but only without the second one's header" {
  with_server(() => {
    ann = sign_up("ann")
    lists = [("A", "a"), ("B", "b")].map(((prefix, group)) => {
      run = upload_and_check(ann, group, numbered(prefix, 0, 42, group), max_plates: 1)
      expect run.int_at("unplaced") == 2
      ann.get("/runs/{group}/unplaced.csv").body
    })

    expect manifest_refusal(ann, "rest", lists.join("")) == "manifest: row 4: it's a second header"

    second_rows = lists[1].cut('\n').1 else panic("it has a header line")
    rest = numbered("A", 40, 42, "a") + numbered("B", 40, 42, "b")
    _ = upload_and_check(ann, "rest", rest, manifest: "{lists[0]}{second_rows}")
  })
}
