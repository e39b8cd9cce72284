// The geometry of a 96-well plate: eight rows, A to H, by twelve columns, 1 to 12.

pub const row_count = 8
pub const column_count = 12
pub const well_count = row_count * column_count

// Wells are numbered down each column in turn, as a pipetting robot visits them: A1 is 0, B1 is 1
// and A2 is 8.
pub type Well = Int where 0 <= it < well_count

// Whether these are in the plate map's order, with none twice.
pub spec fn are_in_order(wells: [Well]) -> Bool {
  every last in 0..wells.size {
    every first in 0..last { wells[first] < wells[last] }
  }
}

// Rows and columns count from 0.
pub fn row_of(well: Well) -> Int { well % row_count }
pub fn column_of(well: Well) -> Int { well / row_count }

pub fn well_name(well: Well) -> Text {
  // The robot finds a well by its name, so that has to give the row and column that the rules use.
  claim result.size > 1
    and result[0] == 'A' + row_of(well)
    and result[1..] == signed_decimal(column_of(well) + 1)

  "{Char("ABCDEFGH"[row_of(well)])}{column_of(well) + 1}"
}

// Only takes a name exactly as `well_name` writes it.
pub fn well_named(name: Str) -> Well? {
  for well in 0..well_count {
    if well_name(well) == name { return well }
  }

  none
}

pub fn share_an_edge(a: Well, b: Well) -> Bool {
  (row_of(a) - row_of(b)).abs() + (column_of(a) - column_of(b)).abs() == 1
}

// The outermost wells evaporate faster and change temperature sooner, which skews their readings.
pub fn is_on_rim(well: Well) -> Bool {
  row_of(well) == 0
    or row_of(well) == row_count - 1
    or column_of(well) == 0
    or column_of(well) == column_count - 1
}
