// The terms that downloads.stet's loops are described in, and a lemma.
part of downloads

// Whether the sheet's text is these rows, written as CSV.
spec fn has_rows(sheet: csv.Writer, rows: [List<Text>]) -> Bool {
  sheet.separator_byte() == ','
    and csv.has_valid_row_sizes(rows)
    and csv.is_written_table(sheet.pending_text(), rows, ',', sheet.escapes_formulas())
}

spec fn as_bytes(row: [Text]) -> [List<u8>] { row.map(cell => cell.bytes) }

// Whether the rows are a header and then the first `done` wells, counting on from plate to plate.
spec fn maps_wells(
  rows: [List<Text>],
  plates: [PackedPlate],
  protocol: Protocol,
  done: Int,
) -> Bool {
  rows.size == 1 + done and every index, plate in plates {
    every well in 0..well_count {
      if index * well_count + well < done {
        describes(
          as_bytes(rows[1 + index * well_count + well]),
          index + 1,
          well,
          plate.content_at(well, protocol),
        )
      }
    }
  }
}

proof fn reads_back_exactly(sheet: csv.Writer, rows: [List<Text>]) {
  require has_rows(sheet, rows), not sheet.escapes_formulas()
  claim is_valid_csv(sheet) and read_back(sheet).size == rows.size
  claim every at, row in rows { read_back(sheet)[at] == as_bytes(row) }

  csv.written_table_reads_back(sheet.pending_text(), rows, ',', false)
}
