import codec
import sha256
import ./helpers { awkward_labels, bca, elisa, qpcr, samples_in_groups, viability }
import ./layout { lay_out }
import ./manifest { Sample }
import ./protocols { BuiltIn, Control, Protocol }
import ./robot

fn lines_of(take sheet: csv.Writer) -> List<Text> {
  sheet.take_text().lines().map(line => Text(line))
}

const formula = Sample { id: "=1+1", group: "g0" }

test "the plate map has every well, and a sample's exact id" {
  lines = lines_of(plate_map(lay_out([formula], qpcr, none), qpcr))
  expect lines.size == 97
  expect lines[..2] == ["plate,well,type,sample_id,group,standard", "1,A1,standard,,,1"]
  expect lines[8] == "1,H1,blank,,,"
  expect lines.count(line => line.ends_with(",sample,=1+1,g0,")) == 1
  expect lines.count(line => line.ends_with(",empty,,,")) == 87
}

test "a labelled control shows its label, and an unused well is empty" {
  var controls: [Control?; well_count] = [some(:unused); well_count]
  (controls[0], controls[1], controls[2]) = (some(:labelled("-RT")), none, none)
  protocol = Protocol.with_controls(controls) else panic("it has sample wells")
  lines = lines_of(plate_map(lay_out([formula], protocol, none), protocol))
  expect lines[1] == "1,A1,control,,,-RT"
  expect lines[4..].all(line => line.ends_with(",empty,,,"))
}

test "the unplaced list gives a reason, and a spreadsheet can't run its cells" {
  layout = lay_out(samples_in_groups([40]) + [formula], elisa, 1)
  expect lines_of(unplaced_list(layout.unplaced))
    == ["sample_id,group,reason", `"'=1+1","g0","group_too_large"`]
}

fn check_downloads_of(samples: [Sample], built_in: BuiltIn, max_plates: Int?) -> robot.Counts {
  layout = lay_out(samples, built_in.protocol(), max_plates)
  var map = plate_map(layout, built_in.protocol()), list = unplaced_list(layout.unplaced)
  robot.check_downloads(
    map.take_text(),
    list.take_text(),
    samples,
    robot.built_in_rules(built_in.name),
    max_plates,
  )
}

test "an awkward id or group is exact in both downloads" {
  label = each(awkward_labels)
  (itself, others) = ([Sample { id: label, group: label }], samples_in_groups([27]))
  of_its_group = others.map(sample => Sample { ..sample, group: label })
  expect check_downloads_of(itself + of_its_group, :viability, 1).unplaced == 1
  expect check_downloads_of(of_its_group + itself, :viability, 1).unplaced == 1
}

type GroupSize = Int where 0 <= it <= 100
type Groups = List<(Text, GroupSize)> where it.size <= 8
type FewPlates = Int where 1 <= it <= 3

test "the downloads keep the rules, whatever the ids and groups are" (
  groups: Groups,
  built_in: BuiltIn,
  max_plates: FewPlates?,
) {
  set_time_limit(120s)
  var samples = List<Sample>()
  for (label, size) in groups {
    for _ in 0..size {
      awkward = awkward_labels[samples.size % awkward_labels.size]
      samples.push(Sample { id: "{awkward}<{samples.size}>{label}", group: label })
    }
  }

  _ = check_downloads_of(samples, built_in, max_plates)
}

// The hashes are of this version's plate maps, so that a layout can't change by accident.
test "the built-in protocols keep their layouts" {
  (protocol, hash) = each(
    (elisa, "9562257035c49832ed90cb27d8613b1f"),
    (qpcr, "33fefb973ff258eb43e84951c65a4b33"),
    (bca, "1639e021f6ca6f2be41b418812d8441a"),
    (viability, "7b120898e868be8c0aeb2354b5c57697"),
  )
  room = protocol.sample_wells().size
  designs: List<List<Int>> = [
    [50, 50, 50, 50],
    [room / 3, room / 3, room - 2 * (room / 3)],
    [room / 2 - 5, room / 2 - 6, 9],
    List.filled(7, 7),
  ]

  var maps = Text("")
  for sizes in designs {
    var map = plate_map(lay_out(samples_in_groups(sizes), protocol, none), protocol)
    maps.add(map.take_text())
  }

  expect codec.hex(sha256.sha256(maps)).starts_with(hash)
}
