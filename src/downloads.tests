import ./helpers { samples_in_groups }
import ./layout { lay_out }
import ./manifest { Sample }

fn lines_of(take sheet: csv.Writer) -> List<Text> {
  sheet.take_text().lines().map(line => Text(line))
}

const formula = Sample { id: "=1+1", group: "g0" }

test "the plate map has every well, and a sample's exact id" {
  lines = lines_of(plate_map(lay_out([formula], :qpcr, none)))
  expect lines.size == 97
  expect lines[..2] == ["plate,well,type,sample_id,group,standard", "1,A1,standard,,,1"]
  expect lines[8] == "1,H1,blank,,,"
  expect lines.count(line => line.ends_with(",sample,=1+1,g0,")) == 1
  expect lines.count(line => line.ends_with(",empty,,,")) == 87
}

test "the unplaced list gives a reason, and a spreadsheet can't run its cells" {
  layout = lay_out(samples_in_groups([40]) + [formula], :elisa, 1)
  expect lines_of(unplaced_list(layout))
    == ["sample_id,group,reason", `"'=1+1","g0","group_too_large"`]
}
