// Reads the downloads as a robot would, and checks them against the rules in NOTES.md. It uses none
// of the server's code, nor the library that wrote them, so it can't share their mistakes.
import csv
import ./descriptions { Description }
import ./manifest { Sample }

// Reads CSV strictly by RFC 4180, and leaves out the header, which has to be this one.
fn rows_under(header: Str, text: Str) -> List<List<Text>> {
  var rows = List<List<Text>>(), row = List<Text>(), rest = text
  while not rest.is_empty() {
    (cell, after) = first_cell(rest)
    row.push(cell)
    if after.strip_prefix(",") is some(next) {
      rest = next
    } else {
      rest = after.strip_prefix("\r\n") else panic("a cell ends with a comma or CR LF")
      rows.push(replace(edit row, []))
    }
  }

  expect row.is_empty() and rows.remove(0).join(",") == header
  rows
}

const special = ascii_set(",\"\r\n")

// Returns the first cell's contents, and the text that follows it.
fn first_cell(text: Str) -> (Text, Str) {
  var rest = text.strip_prefix("\"") else {
    end = text.find_in_or_end(special)
    return (text[..end], text[end..])
  }

  var cell = Text("")
  loop {
    (part, after_quote) = rest.cut('"')
    cell.add(part)
    after = after_quote else panic("a quote is closed")
    rest = after.strip_prefix("\"") else return (cell, after)
    cell.push('"')
  }
}

// A well's `type` and `standard` cells, from the table in README.md. Returns none for a sample
// well.
fn control_in(protocol: Str, letter: u8, column: Int) -> (Text, Text)? {
  row = Int(letter - 'A') + 1
  match (protocol, letter, column) {
    ("elisa", 'A'..='G', 1..=2) | ("qpcr", 'A'..='F', 1) | ("bca", 'A'..='G', 1..=3) =>
      ("standard", "{row}")
    ("viability", 'B'..='G', 2) => ("standard", "{row - 1}")
    ("elisa", 'H', 1..=2) | ("qpcr", 'G' | 'H', 1) | ("bca", 'H', 1..=3) => ("blank", "")
    ("viability", 'A' | 'H', _) | ("viability", _, 1 | 12) => ("blank", "")
    else => none
  }
}

// Checks that GET /protocols lists the controls that a plate map has to have.
pub fn check_listed_controls(listed: Description) {
  for letter in "ABCDEFGH".bytes {
    for column in 1..=12 {
      well = "{Char(letter)}{column}"
      (kind, standard) = control_in(listed.name, letter, column) else ("", "")
      expect listed.blanks.has(well) == (kind == "blank")
      expect listed.standards.filter(it => it.well == well).map(it => "{it.standard}").join(" ")
        == standard
    }
  }
}

// What a protocol asks of every plate. `fixed` has the `type` and `standard` cells of each well
// that isn't for samples.
pub data Rules { fixed: Map<Text, (Text, Text)>, of_one_group: Int }

pub fn built_in_rules(protocol: Str) -> Rules {
  var fixed = Map<Text, (Text, Text)>()
  for letter in "ABCDEFGH".bytes {
    for column in 1..=12 {
      if control_in(protocol, letter, column) is some(cells) {
        fixed["{Char(letter)}{column}"] = cells
      }
    }
  }

  Rules { of_one_group: (96 - fixed.size) / 2, fixed }
}

pub fn described_rules(protocol: Description) -> Rules {
  var fixed = Map<Text, (Text, Text)>()
  for well in protocol.blanks { fixed[well] = ("blank", "") }
  for entry in protocol.standards { fixed[entry.well] = ("standard", "{entry.standard}") }
  for entry in protocol.controls { fixed[entry.well] = ("control", entry.label) }
  for well in protocol.unused { fixed[well] = ("empty", "") }
  Rules { fixed, of_one_group: protocol.max_of_one_group }
}

// The rules for a run that skips these wells, and so has this limit for one group.
pub fn Rules.skipping(self, wells: [Text], of_one_group: Int) -> Rules {
  var fixed = @fixed
  for well in wells {
    expect (fixed.get(well) else ("empty", "")) == ("empty", "")
    fixed[well] = ("empty", "")
  }

  Rules { fixed, of_one_group }
}

// What a plate map has, besides its controls. A sample's key is its plate, row letter and column.
data PlateMap { plate_count: Int, samples: Map<(Int, u8, Int), Sample>, empty_wells: Int }

// Checks that each well has one row, in the robot's order, and that the controls are in place.
fn read_plate_map(text: Str, rules: Rules) -> PlateMap {
  rows = rows_under("plate,well,type,sample_id,group,standard", text)
  expect rows.size % 96 == 0

  var map = PlateMap { plate_count: rows.size / 96, samples: Map(), empty_wells: 0 }
  for at, row in rows {
    [plate_cell, well, kind, id, group, standard] = row else panic("a row has six cells")
    (plate, letter, column) = (at / 96 + 1, "ABCDEFGH"[at % 8], at % 96 / 8 + 1)
    expect plate_cell == "{plate}" and well == "{Char(letter)}{column}"
    if rules.fixed.get(well) is some(control) {
      expect (kind, standard) == control and id == "" and group == ""
    } else if kind == "sample" {
      expect standard == ""
      map.samples[(plate, letter, column)] = Sample { id, group }
    } else {
      expect row[2..] == ["empty", "", "", ""]
      map.empty_wells += 1
    }
  }

  map
}

pub data Counts { plates: Int, unplaced: Int }

// `samples` are the manifest's, in its order.
pub fn check_downloads(
  plate_map: Str,
  unplaced_list: Str,
  samples: [Sample],
  rules: Rules,
  max_plates: Int?,
) -> Counts {
  map = read_plate_map(plate_map, rules)
  if max_plates is some(limit) { expect map.plate_count <= limit }

  var placed = Map<Text, Sample>(), group_sizes = Map<(Int, Text), Int>()
  for (plate, letter, column), sample in map.samples {
    expect map.samples.get((plate, letter + 1, column))?.group != sample.group
    expect map.samples.get((plate, letter, column + 1))?.group != sample.group
    expect not placed.has(sample.id) and samples.has(sample)
    placed[sample.id] = sample
    group_sizes.increment((plate, sample.group))
  }

  expect group_sizes.all((_, size) => size <= rules.of_one_group)

  left_out = samples.filter(sample => not placed.has(sample.id))
  listed = rows_under("sample_id,group,reason", unplaced_list.trim_prefix("\u{feff}"))
  expect listed.size == left_out.size
  for at, row in listed {
    [id, group, reason] = row else panic("a row has three cells")
    expect not row.any(cell => cell.starts_with("=") or cell.starts_with("@"))
    expect Sample { id: csv.unescape_formula(id), group: csv.unescape_formula(group) }
      == left_out[at]

    // The reason has to be true of the plate map.
    expect max_plates == map.plate_count
    if reason == "plates_full" {
      expect map.empty_wells == 0
    } else {
      expect reason == "group_too_large"
      for plate in 1..=map.plate_count {
        expect group_sizes[(plate, left_out[at].group)] == rules.of_one_group
      }
    }
  }

  Counts { plates: map.plate_count, unplaced: listed.size }
}
