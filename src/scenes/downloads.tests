// A run's plate map, unplaced list and manifest.
import codec
import sha256
import server/scenarios { power_loss, start }
import ../helpers { as_typed, awkward_labels, manifest_of, numbered, samples_in_groups }
import ../manifest { Sample }
import ./steps { one_donor, plate_sizes, sign_up, upload, upload_and_check, with_server }

with scenarios

test "the downloads keep controls fixed, groups apart and every sample accounted for" {
  with_server(() => {
    ann = sign_up("ann")
    samples = samples_in_groups([100, 45, 30, 12, 1])
    manifest = "sample_id,group\n{samples.map(it => "{it.id},{it.group}").join("\n")}"
    for protocol in ["elisa", "qpcr", "bca", "viability"] {
      for limit in [none, some(1), some(2)] {
        name = "{protocol}{limit else 0}"
        run = upload_and_check(ann, name, samples, protocol, limit, manifest: manifest)
        expect (run.int_at("unplaced") == 0) == (limit is none)
      }
    }

    expect ann.get("/runs/bca0/plate-map.csv")
      .header("content-disposition")
      .contains("bca0-plate-map.csv")
  })
}

test "commas, quotes, formulas and accents get from a manifest to the downloads unchanged" {
  with_server(() => {
    ann = sign_up("ann")

    // These fill a viability plate, so that the awkward labels are unplaced if they come last.
    plain = samples_in_groups(List.filled(54, 1))
    awkward = awkward_labels.map(label => Sample { id: label, group: label })
    for at, separator in [",", ";", "\t", "|"] {
      samples = plain + awkward
      typed =
        samples.map(sample => Sample { id: as_typed(sample.id), group: as_typed(sample.group) })
      manifest = manifest_of(typed, separator)
      whole = upload_and_check(ann, "all-{at}", samples, "viability", manifest: manifest)
      limited = upload_and_check(ann, "some-{at}", samples, "viability", 1, manifest: manifest)
      expect whole.int_at("unplaced") == 0 and limited.int_at("unplaced") == awkward.size
    }
  })
}

test "the manifest comes back byte for byte, with the hash that the run shows" {
  with_server(() => {
    ann = sign_up("ann")
    original = "\u{feff}Group;Sample ID;note\r\n donor 1 ;S1;thawed\r\n\r\n"
    expect upload(ann, "a", original).status() == 201
    expect upload(ann, "a", one_donor).status() == 409

    power_loss()
    start([])
    expect ann.get("/runs/a/manifest.csv").bytes() == original.bytes
    expect ann.get("/runs/a").text_at("manifest_sha256") == codec.hex(sha256.sha256(original))
  })
}

test "the unplaced list can be the next manifest, alone or with rows added" {
  with_server(() => {
    (ann, samples) = (sign_up("ann"), numbered("-S", 0, 80, "+/-"))
    expect upload_and_check(ann, "mon", samples, max_plates: 1).int_at("unplaced") == 40

    list = ann.get("/runs/mon/unplaced.csv").body
    expect list.contains("'-S40") and list.contains("'+/-")
    expect upload_and_check(ann, "tue", samples[40..], manifest: list).int_at("plates") == 1

    added = numbered("N", 0, 40, "+/-")
    longer = list + added.map(sample => "{sample.id},+/-,\n").join("")
    _ = upload_and_check(ann, "wed", samples[40..] + added, manifest: longer)
    expect plate_sizes(ann, "wed") == [40, 40]
    expect ann.get("/runs/wed/manifest.csv").body == longer
  })
}
