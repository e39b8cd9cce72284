// Draws a plate, with b for a blank, a standard's number, and a dot for a sample's well.
fn picture(built_in: BuiltIn) -> Text {
  var rows = List.filled(8, Text(""))
  for well in 0..well_count {
    rows[row_of(well)].add(match built_in.protocol().control_at(well) {
      none => "."
      some(:blank) => "b"
      some(:labelled(_) | :unused) => "?"
      some(:standard(number)) => "{number}"
    })
  }

  rows.join("\n")
}

expect picture(:elisa) == """
  11..........
  22..........
  33..........
  44..........
  55..........
  66..........
  77..........
  bb..........
  """

expect picture(:qpcr) == """
  1...........
  2...........
  3...........
  4...........
  5...........
  6...........
  b...........
  b...........
  """

expect picture(:bca) == """
  111.........
  222.........
  333.........
  444.........
  555.........
  666.........
  777.........
  bbb.........
  """

expect picture(:viability) == """
  bbbbbbbbbbbb
  b1.........b
  b2.........b
  b3.........b
  b4.........b
  b5.........b
  b6.........b
  bbbbbbbbbbbb
  """

expect BuiltIn.all.map(built_in => built_in.protocol().sample_wells().size) == [80, 88, 72, 54]
