// A layout as CSV files.
part proofs/downloads

import csv
import system
import ./layout { Layout, Unplaced }
import ./packed_plate { PackedPlate }
import ./plate { Content }
import ./protocols { Protocol }
import ./unplaced_format
import ./wells { Well, well_count, well_name }

pub spec fn is_valid_csv(sheet: csv.Writer) -> Bool {
  csv.is_table(sheet.pending_text(), ',', system.no_limit)
}

// The rows and cells that a CSV reader finds in a sheet.
pub spec fn read_back(sheet: csv.Writer) -> [List<List<u8>>] {
  csv.table_of(sheet.pending_text(), ',')
}

// Whether a row of the plate map names this well, and says exactly what's in it.
pub spec fn describes(row: [List<u8>], plate_number: Int, well: Well, content: Content) -> Bool {
  row.size == 6
    and row[0] == signed_decimal(plate_number)
    and row[1] == well_name(well)
    and match content {
      :sample(sample) =>
        row[2] == "sample" and row[3] == sample.id and row[4] == sample.group and row[5] == ""
      :control(:standard(number)) =>
        row[2] == "standard" and row[3] == "" and row[4] == "" and row[5] == signed_decimal(number)
      :control(:labelled(label)) =>
        row[2] == "control" and row[3] == "" and row[4] == "" and row[5] == label
      else => row[2] == (if content is :control(:blank) { "blank" } else { "empty" })
        and row[3] == ""
        and row[4] == ""
        and row[5] == ""
    }
}

// A row for each well of each plate. A robot reads this, so every cell is exact, even one that a
// spreadsheet would take for a formula.
pub fn plate_map(layout: Layout, protocol: Protocol) -> csv.Writer {
  claim is_valid_csv(result) and read_back(result).size == 1 + layout.plates.size * well_count
  claim every index, plate in layout.plates {
    every well in 0..well_count {
      describes(
        read_back(result)[1 + index * well_count + well],
        index + 1,
        well,
        plate.content_at(well, protocol),
      )
    }
  }

  var sheet = csv.Writer.for_programs(',')
  header: [Text; 6] = ["plate", "well", "type", "sample_id", "group", "standard"]
  add_row(edit sheet, header, proof_only([]))
  spec var rows: List<List<Text>> = [header]
  for index, plate in layout.plates {
    for well in 0..well_count {
      invariant has_rows(sheet, rows)
        and not sheet.escapes_formulas()
        and maps_wells(rows, layout.plates, protocol, index * well_count + well)

      row = well_row(index + 1, well, plate.content_at(well, protocol))
      add_row(edit sheet, row, proof_only(rows))
      spec rows = rows + [row]
    }
  }

  proof reads_back_exactly(sheet, rows)
  sheet
}

fn well_row(plate_number: Int, well: Well, content: Content) -> [Text; 6] {
  claim describes(as_bytes(result), plate_number, well, content)

  (plate, name) = ("{plate_number}", well_name(well))
  match content {
    :empty | :control(:unused) => [plate, name, "empty", "", "", ""]
    :control(:blank) => [plate, name, "blank", "", "", ""]
    :control(:standard(number)) => [plate, name, "standard", "", "", "{number}"]
    :control(:labelled(label)) => [plate, name, "control", "", "", label]
    :sample(sample) => [plate, name, "sample", sample.id, sample.group, ""]
  }
}

// Whether a row has this entry, once the marks that keep a spreadsheet from running it are removed.
pub spec fn lists(row: [List<u8>], entry: Unplaced) -> Bool {
  row.size == 3
    and csv.reads_back_as(row[0], entry.sample.id, true)
    and csv.reads_back_as(row[1], entry.sample.group, true)
    and csv.reads_back_as(row[2], entry.reason.name, true)
}

// A row for each sample that didn't fit, in the manifest's order. A person reads this.
pub fn unplaced_list(entries: [Unplaced]) -> csv.Writer {
  claim is_valid_csv(result) and read_back(result).size == 1 + entries.size
  claim every at, entry in entries { lists(read_back(result)[1 + at], entry) }

  var sheet = unplaced_format.new_sheet()
  header = unplaced_format.header()
  add_row(edit sheet, header, proof_only([]))
  spec var rows: List<List<Text>> = [header]
  for at, entry in entries {
    invariant has_rows(sheet, rows) and sheet.escapes_formulas() and rows.size == 1 + at
    invariant every done, each in entries[..at] {
      rows[1 + done] == [each.sample.id, each.sample.group, each.reason.name]
    }

    row = unplaced_format.row_for(entry)
    add_row(edit sheet, row, proof_only(rows))
    spec rows = rows + [row]
  }

  proof csv.written_table_reads_back(sheet.pending_text(), rows, ',', true)
  sheet
}

fn add_row(edit sheet: csv.Writer, row: [Text], earlier: ProofOnly<List<List<Text>>>) {
  proved require has_rows(sheet, earlier) and row.size > 0
  claim has_rows(sheet, earlier + [row])
    and sheet.escapes_formulas() == (old sheet).escapes_formulas()

  sheet.write_row(row)
  proof csv.written_table_grows(
    sheet.pending_text(),
    (old sheet).pending_text(),
    earlier + [row],
    earlier.size,
    sheet,
  )
}
