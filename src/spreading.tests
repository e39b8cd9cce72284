import ./helpers { bca, built_ins, elisa, samples_in_groups, shaped }
import ./layout { Layout, lay_out }
import ./protocols { BuiltIn }
import ./wells { well_name }

// The wells that hold a group's samples, on all of the plates.
fn wells_of(layout: Layout, group: Int) -> List<Well> {
  var found = List<Well>()
  for plate in layout.plates {
    for seat in plate.seats {
      if seat.sample.group == "g{group}" { found.push(seat.well) }
    }
  }

  found
}

fn is_outermost(well: Well) -> Bool {
  name = well_name(well)
  name[0] is 'A' | 'H' or name[1..] is "1" | "12"
}

table Rim | built_in: BuiltIn | wells: Int | of: Int {
  elisa   | :elisa            | 26         | 80
  qpcr    | :qpcr             | 28         | 88
  bca     | :bca              | 24         | 72
}

const designs: List<List<Int>> = [
  [4, 4, 4],
  [12, 12],
  [27, 27, 26],
  [40, 20, 20],
  [300, 100, 7],
  List.filled(10, 8),
  List.filled(80, 10),  // Each group has about one sample on each plate.
]

test "each group has its share of the rim, to within one sample" {
  (rim, sizes) = (each(Rim.all), each(designs))
  layout = lay_out(samples_in_groups(sizes), rim.built_in.protocol(), none)
  for group, size in sizes {
    on_rim = wells_of(layout, group).count(well => is_outermost(well))
    expect (on_rim * rim.of - size * rim.wells).abs() <= rim.of
  }
}

test "where there's room, a group's samples don't even share a corner" {
  sizes = each([[6, 6, 6], List.filled(10, 5)])
  layout = lay_out(samples_in_groups(sizes), each(built_ins), none)
  for group in 0..sizes.size {
    wells = wells_of(layout, group)
    expect wells.all(
      a => wells.all(b => a == b or (a % 8 - b % 8).abs() > 1 or (a / 8 - b / 8).abs() > 1)
    )
  }
}

test "a group is spread out over a technician's own shape too" {
  // This is four strips, less a column of standards and a control.
  strips = shaped(List.filled_by(23, at => 8 + at))
  layout = lay_out(samples_in_groups([4, 4]), strips, none)
  for group in 0..2 {
    wells = wells_of(layout, group)
    expect wells.all(
      a => wells.all(b => a == b or (a % 8 - b % 8).abs() > 1 or (a / 8 - b / 8).abs() > 1)
    )

    // The rim has 5 of the 23 wells.
    expect wells.count(well => is_outermost(well)) == 1
  }
}

test "a group doesn't get the same well of every plate" {
  layout = lay_out(samples_in_groups(List.filled(80, 10)), elisa, none)
  for group in 0..80 { expect Set.of(wells_of(layout, group)).size >= 6 }
}

test "a layout can be made again from its samples" {
  samples = samples_in_groups([50, 30, 20])
  expect lay_out(samples, bca, none) == lay_out(samples, bca, none)
}
