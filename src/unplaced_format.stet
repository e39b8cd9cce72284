// What an unplaced list looks like. A list is downloaded, and may then be uploaded as the next
// manifest, so the code that writes one and the code that reads one both ask here.
import csv
import ./allotment { Reason }
import ./layout { Unplaced }

const separator: csv.Separator = ','

// A person opens the list, so a cell that a spreadsheet could run is marked with a '.
pub fn new_sheet() -> csv.Writer { csv.Writer.for_people(separator) }

pub fn header() -> [Text; 3] { ["sample_id", "group", "reason"] }

pub fn row_for(entry: Unplaced) -> [Text; 3] {
  [entry.sample.id, entry.sample.group, entry.reason.name]
}

pub fn could_be_row(cells: [Text]) -> Bool {
  cells is [_, _, reason] and Reason.from_name(reason) is not none
}

// The header has to be exact, down to its CR LF, but the download's byte order mark may be missing.
pub fn starts_with_header(file: [u8]) -> Bool {
  (file.strip_prefix("\u{feff}") else file).starts_with(as_line(header()))
}

// Returns the text that the list writes as this cell, or else the cell. The library also takes off
// marks that the list never writes, as in '007, so its answer is written out again.
pub fn unmarked(cell: Str) -> Text {
  text = csv.unescape_formula(cell)
  if text == cell { return text }
  if csv.rows(as_line([text]), separator)[0][0] == cell { text } else { cell }
}

fn as_line(cells: [Text]) -> Text {
  var sheet = new_sheet()
  sheet.write_row(cells)
  sheet.take_text()
}
