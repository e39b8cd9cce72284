import csv
import random
import ./downloads { unplaced_list }
import ./layout { Unplaced }
import ./manifest { Sample }
import ./protocols { BuiltIn, Control, Protocol }
import ./wells { Well, well_count }

pub const elisa = BuiltIn.elisa.protocol()
pub const qpcr = BuiltIn.qpcr.protocol()
pub const bca = BuiltIn.bca.protocol()
pub const viability = BuiltIn.viability.protocol()
pub const built_ins: List<Protocol> = [elisa, qpcr, bca, viability]

// Returns a protocol with these sample wells, whose other wells are unused.
pub fn shaped(sample_wells: [Well]) -> Protocol {
  var controls: [Control?; well_count] = [some(:unused); well_count]
  for well in sample_wells { controls[well] = none }
  Protocol.with_controls(controls) else panic("a protocol has a sample well")
}

// Returns a protocol whose sample wells are scattered over some rows and columns, thinly or
// thickly.
pub fn any_shape(edit rng: random.Rng) -> Protocol {
  (height, width, tenths) = (1 + rng.below(8), 1 + rng.below(12), 3 + rng.below(8))
  var wells: List<Well> = [rng.below(well_count)]
  for well in 0..well_count {
    if well % 8 < height and well / 8 < width and rng.below(10) < tenths { wells.push(well) }
  }

  shaped(wells)
}

// Returns groups of these sizes, one after another. The groups are g0, g1 and so on, and g0's
// samples are g0-0, g0-1 and so on.
pub fn samples_in_groups(sizes: [Int]) -> List<Sample> {
  var samples = List<Sample>()
  for group, size in sizes {
    for number in 0..size {
      samples.push(Sample { id: "g{group}-{number}", group: "g{group}" })
    }
  }

  samples
}

// The samples from `{prefix}{from}` up to `{prefix}{to - 1}`, all in one group.
pub fn numbered(prefix: Str, from: Int, to: Int, group: Str) -> List<Sample> {
  List.filled_by(to - from, at => Sample { id: "{prefix}{from + at}", group })
}

// Labels that a manifest may have, and that a careless CSV writer or reader would change, run
// together or take for something else. No two are spellings of one group.
pub const awkward_labels: List<Text> = [
  "Smith, J",
  "a;b",
  "a|b",
  ",",
  `"`,
  `""`,
  `"quoted"`,
  `5" tube`,
  `a","b`,
  `back\slash`,
  `\.`,
  "=1+1",
  "'=1+1",
  "''=1+1",
  "'",
  "+LPS",
  "-LPS",
  "@home",
  "a,=b",
  "a;'@b",
  "-1",
  "007",
  "7",
  "1E5",
  "blank",
  "standard",
  "sample_id",
  "A1",
  "#note",
  "two  spaces",
  "Ren\u{e9}",
  "Rene",
  "5 \u{b5}M",
  "\u{6837}\u{672c}",
  "\u{1f9ea}",
  "\u{feff}marked",
  "\u{e9},\"".repeat(50),
]

// Writes a manifest with every cell in quotes, without the csv library.
pub fn manifest_of(samples: [Sample], separator: Str = ",") -> Text {
  var text = "sample_id{separator}group\r\n"
  for sample in samples {
    text.add("{quoted(sample.id)}{separator}{quoted(sample.group)}\r\n")
  }

  text
}

fn quoted(cell: Str) -> Text { "\"{cell.replace("\"", "\"\"")}\"" }

// The unplaced list of a run that left these samples out.
pub fn list_of(samples: [Sample]) -> Text {
  unplaced = samples.map(sample => Unplaced { sample, reason: :group_too_large })
  var sheet = unplaced_list(unplaced)
  "\u{feff}{sheet.take_text()}"
}

// The cell that the unplaced list has for this id.
pub fn as_listed(id: Str) -> Text {
  rows = csv.rows(list_of([Sample { id, group: "g" }]), ',') catch _ { panic("it's CSV") }
  rows[1][0]
}

// How a technician writes a label, so that its own apostrophes aren't taken for the list's marks.
pub fn as_typed(label: Str) -> Text {
  if label.has('\'') { as_listed(label) } else { label }
}
