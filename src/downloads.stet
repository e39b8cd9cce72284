// A layout as CSV files.
import csv
import ./layout { Layout }
import ./wells { well_name }

// A row for each well of each plate. A robot reads this, so every cell is exact, even one that a
// spreadsheet would take for a formula.
pub fn plate_map(layout: Layout) -> csv.Writer {
  var sheet = csv.Writer.for_programs(',')
  sheet.write_row(["plate", "well", "type", "sample_id", "group", "standard"])
  for index, plate in layout.plates {
    for well, content in plate.wells {
      sheet.write_cell("{index + 1}")
      sheet.write_cell(well_name(well))
      cells: [Str; 4] = match content {
        :empty => ["empty", "", "", ""]
        :control(:blank) => ["blank", "", "", ""]
        :control(:standard(number)) => ["standard", "", "", "{number}"]
        :sample(sample) => ["sample", sample.id, sample.group, ""]
      }

      for cell in cells { sheet.write_cell(cell) }
      sheet.end_row()
    }
  }

  sheet
}

// A row for each sample that didn't fit, in the manifest's order. A person reads this.
pub fn unplaced_list(layout: Layout) -> csv.Writer {
  var sheet = csv.Writer.for_people(',')
  sheet.write_row(["sample_id", "group", "reason"])
  for entry in layout.unplaced {
    sheet.write_row([entry.sample.id, entry.sample.group, entry.reason.name])
  }

  sheet
}
